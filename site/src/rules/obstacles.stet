// Plain reasons why no blend of the jars on the shelf could fill an order, which save the player
// from sliding in vain. An order may be out of reach without any of them.
import ./orders { Fault, Order, meets }
import ./pigment { Blend, Pigment }
import ./shelf { Jar, Scoop }
import ./split { Split, can_make, fills }

// The lower a pigment ranks, the more it helps against this fault.
fn rank(fault: Fault, part: Pigment) -> Int {
  match fault {
    :too_deep => part.depth
    :too_pale => -part.depth
    :too_gray | :wrong_weight => -part.purity
  }
}

// The blend of this weight that takes all it can of the pigments that rank lowest.
fn extreme_blend(jars: [Jar], weight: Size, fault: Fault) -> Blend {
  claim result.grains == min(weight, jars.sum(jar => jar.pigment.grains))
  claim any limit in -100..=100 {
    total_rank(fault, result)
      == limit * result.grains - jars.sum(jar => saving(fault, jar.pigment, limit))
  }

  held = jars.map(jar => jar.pigment)
  ranked = held.sorted_by(part => rank(fault, part))
  var taken = List<Pigment>()
  var room = weight
  spec var cutoff = -100
  for at, part in ranked {
    invariant room == max(0, weight - ranked[..at].sum(done => done.grains))
    invariant taken.sum(done => done.grains) == weight - room
    invariant -100 <= cutoff <= 100
    invariant every later in at..ranked.size { cutoff <= rank(fault, ranked[later]) }
    invariant every limit in cutoff..=100 {
      if room > 0 or limit == cutoff {
        taken.sum(done => done.grains * rank(fault, done))
          == limit * (weight - room) - ranked[..at].sum(done => saving(fault, done, limit))
      }
    }

    spec cutoff = if room > 0 { rank(fault, part) } else { cutoff }
    grains = min(room, part.grains)
    taken.push(Pigment { ..part, grains })
    room -= grains
  }

  proof ranks_add_up(fault, taken)
  prove ranked.sum(part => saving(fault, part, cutoff))
    == jars.sum(jar => saving(fault, jar.pigment, cutoff))
  best = pigment.blend(taken)
  prove total_rank(fault, best)
    == cutoff * best.grains - jars.sum(jar => saving(fault, jar.pigment, cutoff))
  best
}

pub fn obstacle(order: Order, jars: [Jar]) -> Fault? {
  claim (result == :wrong_weight) == (jars.sum(jar => jar.pigment.grains) < order.grains)

  // The player is never told to give up on an order that some blend would fill. The reason is true
  // too: every blend of the order's weight has that fault.
  claim every scoops: List<Scoop> {
    if shelf.mix(jars, scoops) returns mixed {
      if result is some(fault) {
        not meets(mixed, order) and (mixed.grains != order.grains or order.finds(fault, mixed))
      }
    }
  }

  // Nor is the player left to slide in vain, unless it's only for want of splitting a grain.
  claim if result is none {
    any mixed: Split {
      can_make(jars.map(jar => jar.pigment), mixed) and fills(mixed, order)
    }
  }

  prove every scoops: List<Scoop> {
    every fault: Fault {
      every cutoff in -100..=100 { is_above_floor(fault, jars, scoops, cutoff) }
    }
  } by {
    no_blend_ranks_lower(fault, jars, scoops, cutoff)
  }

  Fault.all.first_where(fault => order.finds(fault, extreme_blend(jars, order.grains, fault)))
}

// The rest is proof. Pick any cutoff for the rank. A blend's total rank is at least that cutoff for
// each grain, less what it could save by using every grain on the shelf that ranks below it. The
// extreme blend is right on that floor, if the cutoff is the rank of the last pigment that it draws
// on. So no blend of its weight ranks lower.

// The sum of the ranks of a blend's grains.
spec fn total_rank(fault: Fault, mixed: Blend) -> Int {
  match fault {
    :too_deep => mixed.total_depth
    :too_pale => -mixed.total_depth
    :too_gray | :wrong_weight => -mixed.total_purity
  }
}

// How far a pigment's grains rank below the cutoff, all told.
spec fn saving(fault: Fault, part: Pigment, cutoff: Int) -> Int {
  part.grains * max(0, cutoff - rank(fault, part))
}

proof fn ranks_add_up(fault: Fault, parts: [Pigment]) {
  claim parts.sum(part => part.grains * rank(fault, part)) == match fault {
    :too_deep => parts.sum(part => part.grains * part.depth)
    :too_pale => -parts.sum(part => part.grains * part.depth)
    :too_gray | :wrong_weight => -parts.sum(part => part.grains * part.purity)
  }
}

spec fn is_above_floor(fault: Fault, jars: [Jar], scoops: [Scoop], cutoff: Int) -> Bool {
  floor = cutoff * jars.sum(jar => jar.taken_by(scoops))
    - jars.sum(jar => saving(fault, jar.pigment, cutoff))
  floor <= match fault {
    :too_deep => jars.sum(jar => jar.taken_by(scoops) * jar.pigment.depth)
    :too_pale => -jars.sum(jar => jar.taken_by(scoops) * jar.pigment.depth)
    :too_gray | :wrong_weight => -jars.sum(jar => jar.taken_by(scoops) * jar.pigment.purity)
  }
}

proof fn no_blend_ranks_lower(fault: Fault, jars: [Jar], scoops: [Scoop], cutoff: Int) {
  claim is_above_floor(fault, jars, scoops, cutoff)

  first = jars.first() else return
  prove first.taken_by(scoops) * (cutoff - rank(fault, first.pigment))
    <= saving(fault, first.pigment, cutoff)
  no_blend_ranks_lower(fault, jars[1..], scoops, cutoff)
}
