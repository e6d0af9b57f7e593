// Why no blend of the jars on the shelf could fill an order, which saves the player from sliding in
// vain. There's no obstacle if the order could be filled by splitting grains.
import ./judging { Fault, Terms, meets }
import ./pigment { Blend, Pigment }
import ./shelf { Jar, Scoop }
import ./split { Split, can_make, fills, whole }

part proofs/obstacles

// The last two are for jars that can give the depth or the purity, but not both at once.
pub type Obstacle = always(Fault) | too_deep_if_pure | too_pale_if_pure

// A way to rank pigments, by what each point of depth and of purity counts against them.
data Aim { depth: Int, purity: Int }

fn Aim.rank(self, part: Pigment) -> Int { @depth * part.depth + @purity * part.purity }

// The sum of the ranks of a blend's grains.
fn Aim.total(self, mixed: Blend) -> Int {
  @depth * mixed.total_depth + @purity * mixed.total_purity
}

// The lower a pigment ranks, the more it helps against this fault.
fn against(fault: Fault) -> Aim {
  match fault {
    :too_deep => Aim { depth: 1, purity: 0 }
    :too_pale => Aim { depth: -1, purity: 0 }
    :too_gray | :wrong_weight => Aim { depth: 0, purity: -1 }
  }
}

// The blend of this weight that takes all it can of the pigments that rank lowest.
fn extreme_blend(held: [Pigment], weight: Size, aim: Aim) -> Blend {
  claim result.grains == min(weight, held.sum(part => part.grains))
  claim can_make(held, whole(result)) and ranks_lowest(held, result, aim)

  ranked = held.sorted_by(part => aim.rank(part))
  var taken = List<Pigment>()
  var room = weight
  spec var cutoff = if ranked.first() is some(first) { rank_of(aim, first) } else { 0 }
  for at, part in ranked {
    invariant room == max(0, weight - ranked[..at].sum(done => done.grains))
    invariant taken.sum(done => done.grains) == weight - room
    invariant every later in at..ranked.size { cutoff <= rank_of(aim, ranked[later]) }
    invariant every done in 0..at {
      (taken[done].grains == 0 or rank_of(aim, ranked[done]) <= cutoff)
        and (taken[done].grains == ranked[done].grains
          or (room == 0 and rank_of(aim, ranked[done]) >= cutoff))
    }

    spec cutoff = if room > 0 { rank_of(aim, part) } else { cutoff }
    grains = min(room, part.grains)
    taken.push(Pigment { ..part, grains })
    room -= grains
  }

  best = pigment.blend(taken)
  proof split.can_make_what_is_drawn(taken, ranked)
  prove every other: Blend {
    if is_blend(held, best.grains, other) {
      total_of(aim, whole(best)) <= total_of(aim, whole(other))
    }
  } by {
    split.can_make_in_any_order(held, ranked, whole(other))
    no_blend_ranks_lower(aim, taken, ranked, cutoff, whole(other))
  }

  best
}

// Whether a blend can be rid of this fault of depth and still be pure enough, if grains can be
// split.
//
// Picture the chart. One blend is pure enough but has the fault, and another hasn't but may be too
// gray. Their mixtures lie on the line between them. If that passes under the frame's corner, find
// the blend that's furthest above the line. Either it falls short of the corner, and so every blend
// does, or it takes the place of one of the two.
fn can_stay_pure(terms: Terms, held: [Pigment], fault: Fault) -> Bool {
  proved require fault is :too_deep | :too_pale
  proved require if extreme_blend(held, terms.grains, against(:too_gray)) returns purest {
    purest.grains == terms.grains
      and terms.finds(fault, purest)
      and not terms.finds(:too_gray, purest)
  }

  proved require if extreme_blend(held, terms.grains, against(fault)) returns farthest {
    not terms.finds(fault, farthest)
  }

  claim if result {
    any mixed: Split { can_make(held, mixed) and fills(mixed, terms) }
  }

  claim every mixed: Blend {
    if not result and is_blend(held, terms.grains, mixed) {
      terms.finds(:too_gray, mixed) or terms.finds(fault, mixed)
    }
  }

  side = against(fault).depth
  edge = if fault == :too_deep { terms.most_depth() } else { terms.least_depth() }
  corner = Blend {
    grains: terms.grains,
    total_depth: edge * terms.grains,
    total_purity: terms.purity * terms.grains,
  }

  var pure = extreme_blend(held, terms.grains, against(:too_gray))
  var gray = extreme_blend(held, terms.grains, against(fault))

  // The costs at which each was the least miss. They show that the search ends.
  spec var pure_costs = Pair { depth: 0, purity: 1 }
  spec var gray_costs = Pair { depth: 1, purity: 0 }
  loop {
    spec a = miss(pure, corner, fault)
    spec b = miss(gray, corner, fault)

    invariant is_blend(held, terms.grains, pure) and is_blend(held, terms.grains, gray)
    invariant b.depth <= 0 < a.depth and a.purity <= 0 and a.purity <= b.purity
    invariant pure_costs.depth >= 0
      and pure_costs.purity > 0
      and misses_least(held, pure, corner, fault, pure_costs)
    invariant gray_costs.depth > 0
      and gray_costs.purity >= 0
      and misses_least(held, gray, corner, fault, gray_costs)
    decreases across(a, b).depth + across(a, b).purity

    // All of the line has one rank, and what's above it ranks lower.
    aim = Aim {
      depth: side * (pure.total_purity - gray.total_purity),
      purity: side * (gray.total_depth - pure.total_depth),
    }

    proof rank_is_cost(aim, across(a, b), pure, corner, fault)
    if aim.total(pure) <= aim.total(corner) {
      proof a_mixture_fills(terms, held, fault, corner, pure, gray)
      return true
    }

    best = extreme_blend(held, terms.grains, aim)
    spec c = miss(best, corner, fault)
    proof rank_is_cost(aim, across(a, b), best, corner, fault)
    proof lowest_misses_least(held, aim, across(a, b), best, corner, fault)
    if aim.total(best) > aim.total(corner) {
      proof every_blend_misses(held, best, corner, fault, across(a, b))
      return false
    }

    proof the_line_shortens(a, b, c, pure_costs, gray_costs)
    prove terms.finds(fault, best) == (c.depth > 0)
    spec pure_costs = if c.depth > 0 { across(a, b) } else { pure_costs }
    spec gray_costs = if c.depth > 0 { gray_costs } else { across(a, b) }
    if terms.finds(fault, best) { pure = best } else { gray = best }
  }
}

pub fn obstacle(terms: Terms, jars: [Jar]) -> Obstacle? {
  claim terminates
  claim (result == :always(:wrong_weight)) == (jars.sum(jar => jar.pigment.grains) < terms.grains)

  // The player is never told to give up on an order that some blend would fill. The reason is true
  // too: it holds of every blend of the order's weight.
  claim every scoops: List<Scoop> {
    if shelf.mix(jars, scoops) returns mixed {
      if result is some(reason) {
        not meets(mixed, terms) and (mixed.grains != terms.grains or holds_of(reason, mixed, terms))
      }
    }
  }

  // Nor is the player left to slide in vain, unless it's only for want of splitting a grain.
  claim if result is none {
    any mixed: Split {
      can_make(jars.map(jar => jar.pigment), mixed) and fills(mixed, terms)
    }
  }

  held = jars.map(jar => jar.pigment)
  prove every scoops: List<Scoop> {
    if shelf.mix(jars, scoops) returns mixed { can_make(held, whole(mixed)) }
  } by {
    split.can_make_what_is_scooped(jars, scoops)
  }

  for fault in Fault.all {
    if terms.finds(fault, extreme_blend(held, terms.grains, against(fault))) {
      return :always(fault)
    }
  }

  purest = extreme_blend(held, terms.grains, against(:too_gray))
  if terms.finds(:too_deep, purest) and not can_stay_pure(terms, held, :too_deep) {
    return :too_deep_if_pure
  }

  if terms.finds(:too_pale, purest) and not can_stay_pure(terms, held, :too_pale) {
    return :too_pale_if_pure
  }

  none
}

spec fn holds_of(reason: Obstacle, mixed: Blend, terms: Terms) -> Bool {
  match reason {
    :always(fault) => terms.finds(fault, mixed)
    :too_deep_if_pure => terms.finds(:too_gray, mixed) or terms.finds(:too_deep, mixed)
    :too_pale_if_pure => terms.finds(:too_gray, mixed) or terms.finds(:too_pale, mixed)
  }
}
