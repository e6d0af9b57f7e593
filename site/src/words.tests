import ./rules/pigment { Blend }

fn number(text: Str) -> Int { text.to_int() else panic("not a number") }

test "every order is judged by the very numbers that its card states" {
  terms = Order.all[each(0..Order.all.size)].terms()
  stated =
    order_terms(terms).replace("+,", "–100,").replace("–", " ").replace(",", "").replace("+", "")
  [weight, "grains", "depth", from, to, "purity", grade] =
    stated.words().list()[..] else panic("the terms have another form")
  held = number(weight)
  (palest, deepest, grayest) = (number(from) * held, number(to) * held, number(grade) * held)

  barely = Blend { grains: held, total_depth: palest, total_purity: grayest }
  expect terms.accepts(barely) and terms.accepts(Blend { ..barely, total_depth: deepest })
  expect not terms.accepts(Blend { ..barely, total_depth: palest - 1 })
  expect not terms.accepts(Blend { ..barely, total_depth: deepest + 1 })
  expect not terms.accepts(Blend { ..barely, total_purity: grayest - 1 })
}
