import ./stones { Heart, Outside }

fn stone_of(grains: Size, heart: Heart) -> Stone {
  Stone { outside: Outside { source: :pedlar, grains, richness: 50, depth: 80, shape: 0 }, heart }
}

fn ground(turns: Int, sieve: Sieve) -> Batch {
  var batch = Batch(stone_of(400, Heart { richness: 50, depth: 80, hardness: 4 }), sieve)
  for _ in 0..turns { batch.grind() }
  batch
}

test "every turn frees more blue, and those past the stone's hardness pale it" {
  powders = [2, 4, 5, 7, 10].map(turns => ground(turns, :fingers).powder)
  expect powders.map(powder => powder.freed()) == [80, 134, 154, 182, 200]
  expect powders.map(powder => powder.depth()) == [80, 80, 77, 64, 38]
}

test "five washings give smaller and grayer jars, and a sixth gives nothing" {
  var batch = ground(4, :linen)
  batch.knead()
  expect batch.waste == 100
  expect batch.wash() == some((:first, Pigment { grains: 40, depth: 80, purity: 83 }))
  expect batch.wash() == some((:second, Pigment { grains: 33, depth: 73, purity: 69 }))
  expect batch.wash() == some((:third, Pigment { grains: 26, depth: 65, purity: 54 }))
  expect batch.wash() == some((:fourth, Pigment { grains: 20, depth: 54, purity: 38 }))
  expect batch.wash() == some((:fifth, Pigment { grains: 13, depth: 41, purity: 19 }))
  expect batch.wash() is none
  expect (batch.finish().pigment, batch.finish().waste) == (132, 268)
}

test "a step that's out of turn does nothing" {
  var batch = ground(0, :linen)
  batch.knead()
  expect batch.wash() is none and batch == ground(0, :linen)

  batch.grind()
  batch.knead()
  kneaded = copy batch
  batch.grind()
  batch.knead()
  batch.use_sieve(:silk)
  expect batch == kneaded
  expect ground(11, :linen) == ground(10, :linen)
}

test "no stone gives more pigment than it has blue" (
  grains: u16,
  heart: Heart,
  turns: Turns,
  sieve: Sieve,
) {
  var batch = Batch(stone_of(grains, heart), sieve)
  for _ in 0..turns { batch.grind() }
  batch.knead()
  for _ in Washing.all { _ = batch.wash() }
  expect batch.pigment * 100 <= Int(grains) * heart.richness
}
