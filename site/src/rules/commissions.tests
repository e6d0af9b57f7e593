import ../helpers { blend_of, caterinas_robe, taddeos_sky }

test "a commission's fee, advance, forfeit and due day follow from its terms" {
  (sky, robe) = (taddeos_sky(), caterinas_robe())
  expect (sky.fee(), sky.advance(), sky.forfeit(), sky.due_day()) == (142, 47, 94, 28)
  expect (robe.fee(), robe.advance(), robe.forfeit()) == (110, 36, 72)
  expect (sky.terms.least_depth(), sky.terms.most_depth()) == (44, 56)
}

test "a delivery pays the rest of the fee, and tips on all of it for four steps at most" {
  (purity, steps, paid) = each((50, 0, 95), (51, 1, 102), (68, 3, 116), (69, 4, 123), (99, 9, 123))
  blend = blend_of(150, 50, purity)
  expect (taddeos_sky().terms.steps_seen(blend), taddeos_sky().payment(blend)) == (steps, paid)
}

test "a robe's steps of depth and of purity count toward the same four" {
  blend = blend_of(100, 66, 54)
  expect (caterinas_robe().terms.steps_seen(blend), caterinas_robe().payment(blend)) == (5, 94)
}

test "every painter, part and number in range is drawn, and no others" {
  work = Work.all[each(0..Work.all.size)]
  drawn = List.filled_by(1500, seed => draw(seed, work, 1).terms)
  expect Set.of(drawn.map(terms => (terms.painter, terms.part))).size == 10
  for (numbers, least, most) in [
    (drawn.map(terms => Int(terms.grains)), 100, 200),
    (drawn.map(terms => Int(terms.depth)), 35, 70),
    (drawn.map(terms => Int(terms.purity)), 35, 65),
  ] {
    expect numbers.min() == least and numbers.max() == most
    expect Set.of(numbers).size == most - least + 1
  }
}

test "the terms differ by the game and the work, but not by the day" {
  var seen = Set<Terms>()
  for seed in 0..10 {
    for work in Work.all {
      expect draw(seed, work, 5).terms == draw(seed, work, 90).terms
      _ = seen.add(draw(seed, work, 5).terms)
    }
  }

  expect seen.size == 70
}
