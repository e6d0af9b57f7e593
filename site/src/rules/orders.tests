import ../helpers { blend_of }
import ./judging { Fault }
import ./pigment { Pigment, blend }

test "a sky may be off by as much as its painter's eye, and no more" {
  order = Order.flight_sky
  expect order.terms().accepts(blend_of(90, each(46, 50, 54), 64))
  expect not order.terms().accepts(blend_of(90, each(45, 55), 100))
}

test "a robe can be too pale, but never too deep" {
  expect Order.noah_robe.terms().accepts(blend_of(30, each(58, 100), 58))
  expect not Order.noah_robe.terms().accepts(blend_of(30, 57, 100))
}

test "the dimmest eye still refuses a jar that's one grain too gray" {
  mixed = blend([
    Pigment { grains: 49, depth: 45, purity: 35 },
    Pigment { grains: 1, depth: 45, purity: 34 },
  ])
  expect Fault.all.filter(fault => Order.shepherd_sky.terms().finds(fault, mixed)) == [:too_gray]
}

test "a jar has to weigh what was ordered" {
  expect not Order.shepherd_sky.terms().accepts(blend_of(each(0, 49, 51), 45, 90))
}

test "a sharp eye pays for a difference that a dim one misses" {
  expect Order.shepherd_sky.payment(blend_of(50, 45, 35 + 14)) == 40
  expect Order.shepherd_sky.payment(blend_of(50, 45, 35 + 15)) == 42
  expect Order.annunciation_sky.payment(blend_of(80, 46, 80 + 14)) == 340 + 7 * 17
}

test "extra depth earns a tip on a robe, but not on a sky" {
  expect Order.flight_robe.payment(blend_of(45, 74 + 8, 76 + 4)) == 260 + 3 * 13
  expect Order.flight_sky.payment(blend_of(90, 54, 64)) == 220
}
