import ../../helpers { free_stone, fully_stocked, wash_out, work_stone }

test "a full shelf stops the washing until a jar is sold off" {
  var shop = fully_stocked()
  expect wash_out(edit shop, free_stone) fails Refusal.shelf_full
  fifth = shop.jars[4]
  shop.sell_off(fifth)
  expect shop.sell_off(fifth) fails Refusal.unavailable
  shop.wash()
  expect shop.jars.map(jar => jar.number) == [1, 2, 3, 4, 6, 7, 8, 9, 10, 11]
}

fn expect_no_washing(shop: Shop, why: Refusal) {
  var tried = copy shop
  expect tried.wash() fails why
  expect tried == shop
}

test "a washing that's refused costs nothing, whatever the reason" {
  var shop = Shop(1)
  expect_no_washing(shop, :nothing_to_wash)
  shop.buy_stone(shop.stall()[0])
  shop.grind()
  expect_no_washing(shop, :nothing_to_wash)
  shop.knead()
  for _ in 0..5 { shop.wash() }
  expect_no_washing(shop, :nothing_to_wash)

  var crowded = fully_stocked()
  work_stone(edit crowded, 0, turns: 1)
  expect_no_washing(crowded, :shelf_full)
}
