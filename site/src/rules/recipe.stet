// A blend that's being weighed out. Once it has the order's weight, more from one jar means less
// from the jar that was touched longest ago, so the player never has to balance the scale by hand.
import json { Json }
import ./shelf { Jar, Scoop }

// `wishes` has a scoop for each jar that has been touched, with the latest first. Each was cut to
// what its jar held when a slider last moved. They may come to more than the order's weight, and
// the excess is what the latest has pushed out, which easing it off brings back.
pub type Recipe { wishes: List<Scoop> }
  // allow(slow-guard): a recipe names only the few jars on the shelf.
  claim every later in 0..@wishes.size {
    every earlier in 0..later { @wishes[earlier].jar != @wishes[later].jar }
  }

pub Recipe is Json

pub fn Recipe.new() -> Recipe { Recipe { wishes: [] } }

// The first scoop is all of this wish that its jar and the order's weight allow.
spec fn begins_with(scoops: [Scoop], wish: Scoop, jars: [Jar], weight: Size) -> Bool {
  source = jars.first_where(jar => jar.number == wish.jar) else return true
  scoops.size > 0
    and scoops[0].jar == wish.jar
    and scoops[0].grains == min(wish.grains, min(source.pigment.grains, weight))
}

spec fn weight_of(scoops: [Scoop]) -> Int { scoops.sum(scoop => scoop.grains) }

// Each wish, cut to the room that more recent ones leave. It doesn't look at the shelf, so grains
// that leave a jar make no room for another.
fn Recipe.weighed(self, weight: Size) -> List<Scoop> {
  claim weight_of(result) <= weight
  claim result.size == @wishes.size and every at, scoop in result {
    scoop.jar == @wishes[at].jar and scoop.grains <= @wishes[at].grains
  }

  claim if result.size > 0 { result[0].grains == min(@wishes[0].grains, weight) }

  var granted = List<Scoop>()
  var room = weight
  for wish in @wishes {
    invariant weight_of(granted) + room == weight

    grains = min(room, wish.grains)
    granted.push(Scoop { ..wish, grains })
    room -= grains
  }

  granted
}

spec fn is_held(scoop: Scoop, jars: [Jar]) -> Bool {
  source = jars.first_where(jar => jar.number == scoop.jar) else return false
  scoop.grains <= source.pigment.grains
}

// As much of each scoop as its jar still holds.
fn held_of(scoops: [Scoop], jars: [Jar]) -> List<Scoop> {
  proved require scoops.all_distinct(scoop => scoop.jar)
  claim result.all_distinct(scoop => scoop.jar) and weight_of(result) <= weight_of(scoops)
  claim every kept in result {
    is_held(kept, jars)
      and scoops.any(scoop => scoop.jar == kept.jar and kept.grains <= scoop.grains)
  }

  claim if scoops.size > 0 { begins_with(result, scoops[0], jars, scoops[0].grains) }
  claim if scoops.all(scoop => is_held(scoop, jars)) { result == scoops }
  claim if shelf.are_numbered_apart(jars) {
    every jar in jars { jar.taken_by(result) == jar.taken_by(scoops) }
  }

  var held = List<Scoop>()
  for at, scoop in scoops {
    invariant held.all_distinct(kept => kept.jar) and weight_of(held) <= weight_of(scoops[..at])
    invariant every kept in held {
      is_held(kept, jars)
        and scoops[..at].any(asked => asked.jar == kept.jar and kept.grains <= asked.grains)
    }

    invariant if shelf.are_numbered_apart(jars) {
      every jar in jars { jar.taken_by(held) == jar.taken_by(scoops[..at]) }
    }

    jar = jars.first_where(jar => jar.number == scoop.jar) else continue
    held.push(Scoop { ..scoop, grains: min(scoop.grains, jar.pigment.grains) })
  }

  held
}

pub fn Recipe.scoops(self, jars: [Jar], weight: Size) -> List<Scoop> {
  claim result.sum(scoop => scoop.grains) <= weight

  // No jar is named twice, or for more than it holds, so a sale takes each scoop in full.
  claim result.all_distinct(scoop => scoop.jar)
  claim every scoop in result {
    jars.any(jar => jar.number == scoop.jar and scoop.grains <= jar.pigment.grains)
  }

  // Nothing is taken that the player didn't ask for.
  claim every scoop in result {
    @wishes.any(wish => wish.jar == scoop.jar and scoop.grains <= wish.grains)
  }

  claim if @wishes.first() is some(latest) { begins_with(result, latest, jars, weight) }

  held_of(@weighed(weight), jars)
}

// Whether a jar has been drawn on or sold, so that it no longer has its share of the blend.
fn Recipe.has_lost_grains(self, jars: [Jar], weight: Size) -> Bool {
  @weighed(weight).any(scoop => {
    source = jars.first_where(jar => jar.number == scoop.jar)
    scoop.grains > (source?.pigment.grains else 0)
  })
}

// What a jar has pushed out comes back if it's eased off again, until another jar is touched or the
// blend loses grains from the shelf.
pub fn Recipe.ask(edit self, wish: Scoop, jars: [Jar], weight: Size) {
  claim begins_with(@scoops(jars, weight), wish, jars, weight)

  // Moving one slider never asks more of another jar.
  claim every other in @wishes {
    other.jar == wish.jar
      or (old @wishes).any(was => was.jar == other.jar and other.grains <= was.grains)
  }

  // Whatever becomes of the shelf, the blend keeps what it now shows of each jar, as far as that
  // jar still holds it, and takes no more.
  claim every later: List<Jar> {
    if shelf.are_numbered_apart(later) {
      every jar in later {
        jar.taken_by(@scoops(later, weight)) == jar.taken_by(@scoops(jars, weight))
      }
    }
  }

  keeps_pushed_out = @wishes.first()?.jar == wish.jar and not @has_lost_grains(jars, weight)
  earlier = if keeps_pushed_out { @wishes } else { @scoops(jars, weight) }
  others = earlier.filter(other => other.jar != wish.jar)

  // A wish for more than its jar holds would take up room in the blend that it can't fill.
  @wishes = held_of([wish].list() + others, jars)
  prove @scoops(jars, weight) == @weighed(weight)
}

// A recipe as it's saved. Jar numbers start again in each game, so it's no use in any other.
pub type Draft { game_id: Int, recipe: Recipe }

pub Draft is Json

pub fn Draft.new(game_id: Int, recipe: Recipe) -> Draft { Draft { game_id, recipe } }

pub fn Draft.recipe_in(self, game_id: Int) -> Recipe {
  if @game_id == game_id { @recipe } else { Recipe() }
}
