// The jars on the shelf, and the scoops that are taken from them for a blend.
import json { Json }
import ./batch { Washing }
import ./pigment { Blend, Pigment, blend }

pub const most_jars = 10

// Jars are numbered as they're filled, and a number is never used again.
pub data Jar is Json { key number: Int, washing: Washing, pigment: Pigment }

pub spec fn are_numbered_apart(jars: [Jar]) -> Bool {
  every later in 0..jars.size {
    every earlier in 0..later { jars[earlier].number != jars[later].number }
  }
}

pub data Scoop { jar: Int, grains: Size }

// How much of this jar the scoops take, which is never more than it holds.
pub fn Jar.taken_by(self, scoops: [Scoop]) -> Size {
  scoop = scoops.first_where(scoop => scoop.jar == @number) else return 0
  min(scoop.grains, @pigment.grains)
}

pub fn grains_in(jars: [Jar]) -> Int { jars.sum(jar => jar.pigment.grains) }

pub fn mix(jars: [Jar], scoops: [Scoop]) -> Blend {
  claim result.grains == jars.sum(jar => jar.taken_by(scoops))
  claim result.total_depth == jars.sum(jar => jar.taken_by(scoops) * jar.pigment.depth)
  claim result.total_purity == jars.sum(jar => jar.taken_by(scoops) * jar.pigment.purity)

  blend(jars.map(jar => Pigment { ..jar.pigment, grains: jar.taken_by(scoops) }))
}

// The jars once the scoops are out of them. An empty one leaves the shelf.
pub fn remains(jars: [Jar], scoops: [Scoop]) -> List<Jar> {
  claim result.sum(jar => jar.pigment.grains) + jars.sum(jar => jar.taken_by(scoops))
    == jars.sum(jar => jar.pigment.grains)
  claim result.size <= jars.size
  claim every kept in result {
    kept.pigment.grains > 0 and jars.any(jar => jar.number == kept.number)
  }

  claim if are_numbered_apart(jars) { are_numbered_apart(result) }

  var kept = List<Jar>()
  for jar in jars {
    grains = jar.pigment.grains - jar.taken_by(scoops)
    if grains > 0 {
      kept.push(Jar { ..jar, pigment: Pigment { ..jar.pigment, grains } })
    }
  }

  kept
}
