// A blend that's being weighed out. Once it has the order's weight, more from one jar means less
// from the jar that was touched longest ago, so the player never has to balance the scale by hand.
import json { Json }
import ./shelf { Jar, Scoop }

// What the player asked of each jar, with the latest first.
pub type Recipe { wishes: List<Scoop> }
  // allow(slow-guard): a recipe names only the few jars on the shelf.
  claim every later in 0..@wishes.size {
    every earlier in 0..later { @wishes[earlier].jar != @wishes[later].jar }
  }

pub Recipe is Json

pub fn Recipe.new() -> Recipe { Recipe { wishes: [] } }

// The first scoop is all of this wish that its jar and the order's weight allow.
spec fn begins_with(scoops: [Scoop], wish: Scoop, jars: [Jar], weight: Size) -> Bool {
  source = jars.first_where(jar => jar.number == wish.jar) else return true
  scoops.size > 0
    and scoops[0].jar == wish.jar
    and scoops[0].grains == min(wish.grains, min(source.pigment.grains, weight))
}

pub fn Recipe.scoops(self, jars: [Jar], weight: Size) -> List<Scoop> {
  claim result.sum(scoop => scoop.grains) <= weight

  // No jar is named twice, or for more than it holds, so a sale takes each scoop in full.
  claim result.all_distinct(scoop => scoop.jar)
  claim every scoop in result {
    jars.any(jar => jar.number == scoop.jar and scoop.grains <= jar.pigment.grains)
  }

  // Nothing is taken that the player didn't ask for.
  claim every scoop in result {
    @wishes.any(wish => wish.jar == scoop.jar and scoop.grains <= wish.grains)
  }

  claim if @wishes.first() is some(latest) { begins_with(result, latest, jars, weight) }

  var granted = List<Scoop>()
  var room = weight
  for at, wish in @wishes {
    invariant if at == 0 {
      granted.is_empty() and room == weight
    } else {
      begins_with(granted, @wishes[0], jars, weight)
    }

    jar = jars.first_where(jar => jar.number == wish.jar) else continue
    grains = min(room, min(wish.grains, jar.pigment.grains))
    granted.push(Scoop { ..wish, grains })
    room -= grains
  }

  granted
}

// What a jar has pushed out comes back if it's eased off again, until another jar is touched.
pub fn Recipe.ask(edit self, wish: Scoop, jars: [Jar], weight: Size) {
  claim @wishes.first() == wish

  // Moving one slider never asks more of another jar.
  claim every other in @wishes[1..] {
    (old @wishes).any(was => was.jar == other.jar and other.grains <= was.grains)
  }

  // Whatever becomes of the shelf, the blend keeps what it now shows of each jar, as far as that
  // jar still holds it, and takes no more.
  claim every later: List<Jar> {
    if shelf.are_numbered_apart(later) {
      every jar in later {
        jar.taken_by(@scoops(later, weight)) == jar.taken_by(@scoops(jars, weight))
      }
    }
  }

  if @wishes.first()?.jar != wish.jar { @wishes = @scoops(jars, weight) }
  @wishes.retain(other => other.jar != wish.jar)
  @wishes.insert(0, wish)
}

// A recipe as it's saved. Jar numbers start again in each game, so it's no use in any other.
pub type Draft { game_id: Int, recipe: Recipe }

pub Draft is Json

pub fn Draft.new(game_id: Int, recipe: Recipe) -> Draft { Draft { game_id, recipe } }

pub fn Draft.recipe_in(self, game_id: Int) -> Recipe {
  if @game_id == game_id { @recipe } else { Recipe() }
}
