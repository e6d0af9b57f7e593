// The blends that could be made if grains could be split. Only proofs use them.
import ./judging { Terms }
import ./pigment { Blend, Pigment }
import ./shelf { Jar, Scoop }

// Each grain is cut into `cuts` equal pieces, and the totals are over the pieces that are taken.
pub spec data Split { cuts: Int, pieces: Int, total_depth: Int, total_purity: Int }

pub spec fn less(mixed: Split, pieces: Int, part: Pigment) -> Split {
  Split {
    cuts: mixed.cuts,
    pieces: mixed.pieces - pieces,
    total_depth: mixed.total_depth - pieces * part.depth,
    total_purity: mixed.total_purity - pieces * part.purity,
  }
}

// The blend is made of some of each pigment, from none of it to all of it.
pub spec fn can_make(held: [Pigment], mixed: Split) -> Bool {
  last = held.last()
    else return mixed.cuts > 0
      and mixed.pieces == 0
      and mixed.total_depth == 0
      and mixed.total_purity == 0

  any pieces in 0..=last.grains * mixed.cuts {
    can_make(held[..held.size - 1], less(mixed, pieces, last))
  }
}

pub spec fn fills(mixed: Split, terms: Terms) -> Bool {
  mixed.pieces == terms.grains * mixed.cuts
    and terms.least_depth() * mixed.pieces <= mixed.total_depth <= terms.most_depth() * mixed.pieces
    and terms.purity * mixed.pieces <= mixed.total_purity
}

pub spec fn whole(mixed: Blend) -> Split {
  Split {
    cuts: 1,
    pieces: mixed.grains,
    total_depth: mixed.total_depth,
    total_purity: mixed.total_purity,
  }
}

// So many parts of one blend of whole grains to so many of another.
pub spec fn mixture(a: Split, of_a: Int, b: Split, of_b: Int) -> Split {
  Split {
    cuts: of_a + of_b,
    pieces: of_a * a.pieces + of_b * b.pieces,
    total_depth: of_a * a.total_depth + of_b * b.total_depth,
    total_purity: of_a * a.total_purity + of_b * b.total_purity,
  }
}

// How much of the last pigment went into a blend.
pub spec fn last_share(held: [Pigment], mixed: Split) -> Int {
  opaque

  require held.size > 0 and mixed.cuts == 1 and can_make(held, mixed)
  claim 0 <= result <= held[held.size - 1].grains
  claim can_make(held[..held.size - 1], less(mixed, result, held[held.size - 1]))

  (rest, last) = (held[..held.size - 1], held[held.size - 1])
  for pieces in 0..last.grains + 1 {
    if can_make(rest, less(mixed, pieces, last)) { return pieces }
  }

  0
}

pub proof fn can_make_mixture(held: [Pigment], a: Split, of_a: Int, b: Split, of_b: Int) {
  require a.cuts == 1 and b.cuts == 1 and can_make(held, a) and can_make(held, b)
  require of_a >= 0 and of_b >= 0 and of_a + of_b > 0
  claim can_make(held, mixture(a, of_a, b, of_b))
  decreases held.size

  last = held.last() else return
  (from_a, from_b) = (last_share(held, a), last_share(held, b))
  (rest_a, rest_b) = (less(a, from_a, last), less(b, from_b, last))
  can_make_mixture(held[..held.size - 1], rest_a, of_a, rest_b, of_b)
  pieces = of_a * from_a + of_b * from_b
  prove less(mixture(a, of_a, b, of_b), pieces, last) == mixture(rest_a, of_a, rest_b, of_b)
}

proof fn can_add_any(held: [Pigment], mixed: Split, at: Int, pieces: Int) {
  require 0 <= at < held.size and mixed.cuts == 1 and 0 <= pieces <= held[at].grains
  require can_make(held.without(at), less(mixed, pieces, held[at]))
  claim can_make(held, mixed)
  decreases held.size

  end = held.size - 1
  if at < end {
    share = last_share(held.without(at), less(mixed, pieces, held[at]))
    can_add_any(held[..end], less(mixed, share, held[end]), at, pieces)
  }
}

pub proof fn can_make_in_any_order(held: [Pigment], reordered: [Pigment], mixed: Split) {
  require is_permutation(held, reordered) and mixed.cuts == 1 and can_make(held, mixed)
  claim can_make(reordered, mixed)
  decreases held.size

  last = held.last() else return
  at = reordered.find(last) else return
  share = last_share(held, mixed)
  can_make_in_any_order(held[..held.size - 1], reordered.without(at), less(mixed, share, last))
  can_add_any(reordered, mixed, at, share)
}

pub spec fn all_of(parts: [Pigment]) -> Split {
  Split {
    cuts: 1,
    pieces: parts.sum(part => part.grains),
    total_depth: parts.sum(part => part.grains * part.depth),
    total_purity: parts.sum(part => part.grains * part.purity),
  }
}

pub spec fn are_drawn_from(taken: [Pigment], held: [Pigment]) -> Bool {
  taken.size == held.size and every at, part in taken {
    part.grains <= held[at].grains
      and part.depth == held[at].depth
      and part.purity == held[at].purity
  }
}

pub proof fn can_make_what_is_drawn(taken: [Pigment], held: [Pigment]) {
  require are_drawn_from(taken, held)
  claim can_make(held, all_of(taken))
  decreases held.size

  last = taken.last() else return
  end = held.size - 1
  can_make_what_is_drawn(taken[..end], held[..end])
  prove less(all_of(taken), last.grains, held[end]) == all_of(taken[..end])
}

pub proof fn can_make_what_is_scooped(jars: [Jar], scoops: [Scoop]) {
  claim if shelf.mix(jars, scoops) returns mixed {
    can_make(jars.map(jar => jar.pigment), whole(mixed))
  }

  taken = jars.map(jar => Pigment { ..jar.pigment, grains: jar.taken_by(scoops) })
  can_make_what_is_drawn(taken, jars.map(jar => jar.pigment))
}
