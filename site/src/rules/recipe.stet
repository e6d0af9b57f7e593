// A blend that's being weighed out. Once it has the order's weight, more from one jar means less
// from the jar that was touched longest ago, so the player never has to balance the scale by hand.
import ./shelf { Jar, Scoop }

// What the player asked of each jar, with the latest first.
pub type Recipe { wishes: List<Scoop> }

pub fn Recipe.new() -> Recipe { Recipe { wishes: [] } }

pub fn Recipe.scoops(self, jars: [Jar], weight: Size) -> List<Scoop> {
  claim result.sum(scoop => scoop.grains) <= weight

  var granted = List<Scoop>()
  var room = weight
  for wish in @wishes {
    jar = jars.first_where(jar => jar.number == wish.jar) else continue
    grains = min(room, min(wish.grains, jar.pigment.grains))
    granted.push(Scoop { ..wish, grains })
    room -= grains
  }

  granted
}

// What a jar has pushed out comes back if it's eased off again, until another jar is touched.
pub fn Recipe.ask(edit self, wish: Scoop, jars: [Jar], weight: Size) {
  if @wishes.first()?.jar != wish.jar { @wishes = @scoops(jars, weight) }
  @wishes.retain(other => other.jar != wish.jar)
  @wishes.insert(0, wish)
}
