import ./pigment { Pigment }

const three_jars: List<Jar> = [1, 2, 3].map(number => Jar {
  number,
  washing: :first,
  pigment: Pigment { grains: 40, depth: 50, purity: 50 },
})

// What each jar gives toward 50 grains, after these wishes.
fn weighed_out(wishes: [(Int, Size)]) -> List<Int> {
  var recipe = Recipe()
  for (jar, grains) in wishes { recipe.ask(Scoop { jar, grains }, three_jars, 50) }
  three_jars.map(jar => jar.taken_by(recipe.scoops(three_jars, 50)))
}

test "a full blend makes room at the expense of the oldest scoop" {
  expect weighed_out([(1, 20), (2, 20)]) == [20, 20, 0]
  expect weighed_out([(1, 20), (2, 20), (3, 15)]) == [15, 20, 15]
  expect weighed_out([(1, 20), (2, 20), (3, 99)]) == [0, 10, 40]
}

test "easing a jar off brings back what it pushed out, until another is touched" {
  expect weighed_out([(1, 40), (2, 35), (2, 20)]) == [30, 20, 0]
  expect weighed_out([(1, 40), (2, 35), (3, 0), (2, 20)]) == [15, 20, 0]
}

test "a jar that has left the shelf takes up no room" {
  var recipe = Recipe()
  for jar in [2, 1] { recipe.ask(Scoop { jar, grains: 40 }, three_jars, 50) }
  expect recipe.scoops(three_jars[1..], 50) == [Scoop { jar: 2, grains: 40 }]
}
