test "a blend leans toward its heavier ingredient" {
  mixed = blend([
    Pigment { grains: 30, depth: 80, purity: 90 },
    Pigment { grains: 10, depth: 40, purity: 30 },
  ])
  expect mixed.grains == 40
  expect mixed.shade() == shade(70, 75)
}

test "a purity just short of a whole number is never shown as reaching it" {
  mixed = blend([
    Pigment { grains: 199, depth: 50, purity: 60 },
    Pigment { grains: 1, depth: 50, purity: 59 },
  ])
  expect mixed.shade() == Shade { depth: 500, purity: 599 }
}

test "an empty blend has no shade" {
  expect blend([]).shade() is none
  expect blend([Pigment { grains: 0, depth: 80, purity: 90 }]).shade() is none
}
