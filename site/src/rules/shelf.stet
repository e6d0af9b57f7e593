// The jars on the shelf, and the scoops that are taken from them for a blend.
import json { Json }
import ./batch { Washing }
import ./pigment { Blend, Percent, Pigment, blend }

pub const most_jars = 10

// Jars are numbered as they're filled, and a number is never used again.
pub data Jar is Json { key number: Int, washing: Washing, pigment: Pigment }

pub spec fn are_numbered_apart(jars: [Jar]) -> Bool {
  every later in 0..jars.size {
    every earlier in 0..later { jars[earlier].number != jars[later].number }
  }
}

pub data Scoop { jar: Int, grains: Size }

// How much of this jar the scoops take, which is never more than it holds.
pub fn Jar.taken_by(self, scoops: [Scoop]) -> Size {
  claim result <= @pigment.grains
  claim if scoops.all(scoop => scoop.jar != @number) { result == 0 }

  // If several scoops name this jar, the first of them counts.
  claim every at, named in scoops {
    if named.jar == @number and scoops[..at].all(earlier => earlier.jar != @number) {
      result == min(named.grains, @pigment.grains)
    }
  }

  scoop = scoops.first_where(scoop => scoop.jar == @number) else return 0
  min(scoop.grains, @pigment.grains)
}

pub fn grains_in(jars: [Jar]) -> Int { jars.sum(jar => jar.pigment.grains) }

pub fn mix(jars: [Jar], scoops: [Scoop]) -> Blend {
  claim result.grains == jars.sum(jar => jar.taken_by(scoops))
  claim result.total_depth == jars.sum(jar => jar.taken_by(scoops) * jar.pigment.depth)
  claim result.total_purity == jars.sum(jar => jar.taken_by(scoops) * jar.pigment.purity)

  // A jar that gives nothing to a blend can't make it any purer or grayer.
  claim every limit: Percent {
    if jars.all(jar => jar.taken_by(scoops) == 0 or jar.pigment.purity <= limit) {
      result.total_purity <= limit * result.grains
    }
  }

  claim every limit: Percent {
    if jars.all(jar => jar.taken_by(scoops) == 0 or jar.pigment.purity >= limit) {
      result.total_purity >= limit * result.grains
    }
  }

  blend(jars.map(jar => Pigment { ..jar.pigment, grains: jar.taken_by(scoops) }))
}

// Each jar has lost just what the scoops took from it, and is otherwise as it was. Those that were
// emptied are gone, and the rest are in the same order.
pub spec fn are_left_of(left: [Jar], jars: [Jar], scoops: [Scoop]) -> Bool {
  unemptied = jars.filter(jar => jar.taken_by(scoops) < jar.pigment.grains)
  left.size == unemptied.size and every at, jar in unemptied {
    left[at].number == jar.number
      and left[at].washing == jar.washing
      and left[at].pigment.grains == jar.pigment.grains - jar.taken_by(scoops)
      and left[at].pigment.depth == jar.pigment.depth
      and left[at].pigment.purity == jar.pigment.purity
  }
}

// All the depth and purity that these jars held is now in what's left of them, or in the blend.
pub spec fn is_divided_into(jars: [Jar], left: [Jar], taken: Blend) -> Bool {
  jars.sum(jar => jar.pigment.grains * jar.pigment.purity)
      == left.sum(jar => jar.pigment.grains * jar.pigment.purity) + taken.total_purity
    and jars.sum(jar => jar.pigment.grains * jar.pigment.depth)
      == left.sum(jar => jar.pigment.grains * jar.pigment.depth) + taken.total_depth
}

// The jars once the scoops are out of them. An empty one leaves the shelf.
pub fn remains(jars: [Jar], scoops: [Scoop]) -> List<Jar> {
  claim are_left_of(result, jars, scoops)
  claim result.sum(jar => jar.pigment.grains) + jars.sum(jar => jar.taken_by(scoops))
    == jars.sum(jar => jar.pigment.grains)
  claim result.sum(jar => jar.pigment.grains * jar.pigment.purity)
      + jars.sum(jar => jar.taken_by(scoops) * jar.pigment.purity)
    == jars.sum(jar => jar.pigment.grains * jar.pigment.purity)
  claim result.sum(jar => jar.pigment.grains * jar.pigment.depth)
      + jars.sum(jar => jar.taken_by(scoops) * jar.pigment.depth)
    == jars.sum(jar => jar.pigment.grains * jar.pigment.depth)
  claim result.size <= jars.size
  claim every kept in result {
    kept.pigment.grains > 0 and jars.any(jar => jar.number == kept.number)
  }

  claim if are_numbered_apart(jars) { are_numbered_apart(result) }

  var kept = List<Jar>()
  for jar in jars {
    grains = jar.pigment.grains - jar.taken_by(scoops)
    if grains > 0 {
      kept.push(Jar { ..jar, pigment: Pigment { ..jar.pigment, grains } })
    }
  }

  kept
}
