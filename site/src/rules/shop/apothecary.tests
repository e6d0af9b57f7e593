import ../../helpers { free_stone, wash_out }

test "an empty purse can always earn again" (seed: u32, owned: List<Tool>) {
  var shop = Shop { seed, purse: 0, tools: owned }
  expect shop.buy_stone(shop.stall()[0]) fails Refusal.too_poor
  wash_out(edit shop, free_stone)
  shop.sell_off(shop.jars[0])
  expect shop.purse > 0
}

test "a jar from a wretched offcut is still worth a soldo" {
  var shop = Shop { seed: 68, purse: 0 }
  wash_out(edit shop, free_stone)
  shop.sell_off(shop.jars[0])
  expect shop.purse == 1
}
