import ./pigment { Pigment }

const three_jars: List<Jar> = [1, 2, 3].map(number => Jar {
  number,
  washing: :first,
  pigment: Pigment { grains: 40, depth: 50, purity: 50 },
})

// What each jar gives toward 50 grains, after these wishes.
fn weighed_out(wishes: [(Int, Size)]) -> List<Int> {
  var recipe = Recipe()
  for (jar, grains) in wishes { recipe.ask(Scoop { jar, grains }, three_jars, 50) }
  three_jars.map(jar => jar.taken_by(recipe.scoops(three_jars, 50)))
}

test "a full blend makes room at the expense of the oldest scoop" {
  expect weighed_out([(1, 20), (2, 20)]) == [20, 20, 0]
  expect weighed_out([(1, 20), (2, 20), (3, 15)]) == [15, 20, 15]
  expect weighed_out([(1, 20), (2, 20), (3, 99)]) == [0, 10, 40]
}

test "easing a jar off brings back what it pushed out, until another is touched" {
  expect weighed_out([(1, 40), (2, 35), (2, 20)]) == [30, 20, 0]
  expect weighed_out([(1, 40), (2, 35), (3, 0), (2, 20)]) == [15, 20, 0]
}

test "a jar that has left the shelf isn't replaced by what it pushed out" {
  var recipe = Recipe()
  for jar in [2, 1] { recipe.ask(Scoop { jar, grains: 40 }, three_jars, 50) }
  expect recipe.scoops(three_jars[1..], 50) == [Scoop { jar: 2, grains: 10 }]

  // But the player may fill its room.
  recipe.ask(Scoop { jar: 3, grains: 40 }, three_jars[1..], 50)
  expect shown(recipe, three_jars[1..]) == [0, 10, 40]
}

test "easing off still brings a jar back after a sale that took nothing from the blend" {
  var recipe = Recipe()
  for jar in [1, 2] { recipe.ask(Scoop { jar, grains: 30 }, three_jars, 50) }
  jars = shelf.remains(three_jars, [Scoop { jar: 1, grains: 15 }, Scoop { jar: 2, grains: 10 }])
  recipe.ask(Scoop { jar: 2, grains: 10 }, jars, 50)
  expect shown(recipe, jars) == [25, 10, 0]
}

type Place = Int where 0 <= it <= 2
type Grains = Int where 0 <= it <= 45
type Step = slide(Place, Grains) | slide_again(Grains) | draw(Place, Grains)

fn shown(recipe: Recipe, jars: [Jar]) -> List<Int> {
  three_jars.map(jar => jar.taken_by(recipe.scoops(jars, 50)))
}

test "nothing makes up for grains that leave the shelf, then or at a later slide" (
  steps: List<Step>,
) {
  var recipe = Recipe(), jars = copy three_jars, in_hand: Place = 0
  for step in [Step.slide(1, 40), Step.slide(0, 40)].list() + steps {
    was = shown(recipe, jars)
    match step {
      :draw(place, grains) => {
        jars = shelf.remains(jars, [Scoop { jar: place + 1, grains }])
        held = three_jars.map(jar => shelf.grains_in(jars.filter(it => it.number == jar.number)))
        expect shown(recipe, jars) == List.filled_by(3, at => min(was[at], held[at]))
      }
      :slide(_, grains) | :slide_again(grains) => {
        if step is :slide(place, _) { in_hand = place }
        recipe.ask(Scoop { jar: in_hand + 1, grains }, jars, 50)
        now = shown(recipe, jars)

        // The other jars gain no more than this one gave up.
        gained = List.filled_by(3, at => if at == in_hand { 0 } else { max(0, now[at] - was[at]) })
        expect gained.sum() <= max(0, was[in_hand] - now[in_hand])
      }
    }
  }
}
