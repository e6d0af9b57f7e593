import ../helpers { jars_of }

test "scoops take no more than a jar holds, and an emptied jar leaves the shelf" {
  jars = jars_of([(20, 60, 50), (40, 30, 20)])
  scoops = [Scoop { jar: 2, grains: 10 }, Scoop { jar: 1, grains: 99 }, Scoop { jar: 7, grains: 5 }]
  expect mix(jars, scoops) == Blend { grains: 30, total_depth: 1500, total_purity: 1200 }
  expect remains(jars, scoops) == jars_of([(0, 60, 50), (30, 30, 20)])[1..]
}

test "a jar that's named twice gives only its first scoop" {
  jars = jars_of([(20, 60, 50)])
  scoops = [Scoop { jar: 1, grains: 15 }, Scoop { jar: 1, grains: 18 }]
  expect mix(jars, scoops) == Blend { grains: 15, total_depth: 900, total_purity: 750 }
  expect remains(jars, scoops) == jars_of([(5, 60, 50)])
}
