import random
import ../helpers { jars_of }
import ./orders { Order }
import ./pigment { Percent }

// Noah's sky is 60 grains, of depth 25 to 45 and purity 45.
fn for_noah(held: [(Size, Percent, Percent)]) -> Obstacle? {
  obstacle(Order.noah_sky.terms(), jars_of(held))
}

test "an obstacle is a fault that even the likeliest jars would have" {
  expect for_noah([]) == :always(:wrong_weight)
  expect for_noah([(59, 35, 90)]) == :always(:wrong_weight)
  expect for_noah([(60, 60, 90), (29, 30, 90)]) == :always(:too_deep)
  expect for_noah([(60, 10, 90), (29, 40, 90)]) == :always(:too_pale)
  expect for_noah([(60, 35, 30), (29, 35, 60)]) == :always(:too_gray)
}

test "there's no obstacle when one more grain makes the order possible" {
  expect for_noah([(60, 60, 90), (30, 30, 90)]) is none
  expect for_noah([(60, 10, 90), (30, 40, 90)]) is none
  expect for_noah([(60, 35, 30), (30, 35, 60)]) is none
}

// It takes 7½ grains of the first jar. Seven are too gray, and eight too deep.
test "there's no obstacle when only the need for whole grains is in the way" {
  expect for_noah([(60, 52, 52), (60, 44, 44)]) is none
  expect for_noah([(60, 53, 52), (60, 44, 44)]) == :too_deep_if_pure
}

// The nine small jars come to 54 grains of depth 44 and purity 44, so six of the last make it
// exact.
test "there's no obstacle when it takes all ten jars" {
  var small = List.filled_by(9, at => (Size(6), Percent(40 + at), Percent(48 - at)))
  expect for_noah(small + [(60, 54, 54)]) is none
  _ = small.remove(each(0..9))
  expect for_noah(small + [(60, 54, 54)]) == :always(:too_deep)
}

// The first fault that's in every blend of three jars, found by trying them all.
fn by_trying_all(order: Terms, a: Pigment, b: Pigment, c: Pigment) -> Fault? {
  var shared = [Fault.wrong_weight, :too_pale, :too_deep, :too_gray].list()
  for from_a in 0..=a.grains {
    for from_b in 0..=b.grains {
      from_c = order.grains - from_a - from_b
      if not (0 <= from_c <= c.grains) { continue }
      depth = from_a * a.depth + from_b * b.depth + from_c * c.depth
      purity = from_a * a.purity + from_b * b.purity + from_c * c.purity
      shared.retain(fault => match fault {
        :wrong_weight => false
        :too_pale => depth < order.least_depth() * order.grains
        :too_deep => depth > order.most_depth() * order.grains
        :too_gray => purity < order.purity * order.grains
      })
    }
  }

  shared.first()
}

// A jar that's close enough to the order for the answer to be in doubt.
fn jar_near(edit rng: random.Rng, order: Terms, number: Int) -> Jar {
  spread = order.eye() * 3
  held = Pigment {
    grains: rng.between(1, order.grains),
    depth: (order.depth + rng.between(-spread, spread)).clamp(0, 100),
    purity: (order.purity + rng.between(-6, 6)).clamp(0, 100),
  }

  Jar { number, washing: :first, pigment: held }
}

test "for every order, a fault is said to be in every blend just when trying them all shows it" {
  at = each(0..Order.all.size)
  order = Order.all[at].terms()
  var rng = random.new(at)
  var answers = Set<Fault?>()
  for _ in 0..150 {
    jars = [1, 2, 3].map(number => jar_near(edit rng, order, number))
    hint = if obstacle(order, jars) is some(:always(fault)) { some(fault) } else { none }
    expect hint == by_trying_all(order, jars[0].pigment, jars[1].pigment, jars[2].pigment)
    _ = answers.add(hint)
  }

  // Each hint came up, and so did none, except that a robe can't be too deep.
  expect answers.size == if order.part == :sky { 5 } else { 4 }
}

// Whether any blend that's pure enough is also deep enough, and whether any is pale enough, if
// grains can be split. If both, some mixture of those two fills the order. The deepest and the
// palest take all or none of every jar but two, so this tries every blend of that kind.
fn by_trying_corners(order: Terms, jars: [Jar]) -> (Bool, Bool) {
  held = jars.map(jar => jar.pigment) + [Pigment { grains: 0, depth: 0, purity: 0 }]
  var is_deep_enough = false, is_pale_enough = false
  for emptied in 0..1 << jars.size {
    var used = List<Pigment>(), others = List<Pigment>()
    for at, part in held {
      if (emptied >> at) & 1 == 1 { used.push(part) } else { others.push(part) }
    }

    base = pigment.blend(used)
    room = order.grains - base.grains
    if room < 0 { continue }
    for at, a in others {
      for b in others[..at] {
        (least, most) = (max(0, room - b.grains), min(room, a.grains))
        lack = order.purity * order.grains - base.total_purity - room * b.purity
        gain = a.purity - b.purity

        // Each is a fraction: the fewest grains of a, the most, and what gives just the purity.
        for (from_a, cuts) in [(least, 1), (most, 1), (lack, gain), (-lack, -gain)] {
          if cuts <= 0 or not (least * cuts <= from_a <= most * cuts) { continue }
          if from_a * gain < lack * cuts { continue }
          depth = (base.total_depth + room * b.depth) * cuts + from_a * (a.depth - b.depth)
          if depth >= order.least_depth() * order.grains * cuts { is_deep_enough = true }
          if depth <= order.most_depth() * order.grains * cuts { is_pale_enough = true }
        }
      }
    }
  }

  (is_deep_enough, is_pale_enough)
}

// Up to ten jars, of which the purer tend to be further from the order's depth.
fn shelf_near(edit rng: random.Rng, order: Terms) -> List<Jar> {
  count = rng.between(1, shelf.most_jars)
  (edge, outward) = if rng.below(2) == 0 {
    (order.most_depth(), 1)
  } else {
    (order.least_depth(), -1)
  }

  jars_of(List.filled_by(count, _ => {
    purer = rng.between(-12, 12)
    depth = edge + outward * (purer + rng.between(-3, 9))
    (
      Size(rng.between(1, order.grains * 4 / count)),
      Percent(depth.clamp(0, 100)),
      Percent((order.purity + purer).clamp(0, 100)),
    )
  }))
}

test "an order is called out of reach just when not even split grains would fill it" {
  set_time_limit(120s)

  at = each(0..Order.all.size)
  order = Order.all[at].terms()
  var rng = random.new(at)
  var answers = Set<Obstacle?>()
  for _ in 0..100 {
    jars = shelf_near(edit rng, order)
    (hint, found) = (obstacle(order, jars), by_trying_corners(order, jars))
    expect (hint is none) == (found == (true, true))
    if hint == :too_deep_if_pure { expect found == (true, false) }
    if hint == :too_pale_if_pure { expect found == (false, true) }
    _ = answers.add(hint)
  }

  expect answers.has(none) and answers.has(:too_pale_if_pure)
  expect answers.has(:too_deep_if_pure) == (order.part == :sky)
}
