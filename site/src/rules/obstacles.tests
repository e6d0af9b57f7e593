import ./pigment { Percent }

// Noah's sky is 60 grains, of depth 25 to 45 and purity 45.
fn for_noah(held: [(Size, Percent, Percent)]) -> Fault? {
  jars = held.map(((grains, depth, purity)) => Jar {
    number: 1,
    washing: :first,
    pigment: Pigment { grains, depth, purity },
  })

  obstacle(:noah_sky, jars)
}

test "an obstacle is a fault that even the likeliest jars would have" {
  expect for_noah([]) == :wrong_weight
  expect for_noah([(59, 35, 90)]) == :wrong_weight
  expect for_noah([(60, 60, 90), (29, 30, 90)]) == :too_deep
  expect for_noah([(60, 10, 90), (29, 40, 90)]) == :too_pale
  expect for_noah([(60, 35, 30), (29, 35, 60)]) == :too_gray
}

test "there's no obstacle when one more grain makes the order possible" {
  expect for_noah([(60, 60, 90), (30, 30, 90)]) is none
  expect for_noah([(60, 10, 90), (30, 40, 90)]) is none
  expect for_noah([(60, 35, 30), (30, 35, 60)]) is none
}
