import ../../helpers { free_stone }

test "a stone can be bought only once, and only for an empty bench" {
  var shop = Shop(1)
  chosen = shop.stall()[0]
  shop.buy_stone(chosen)
  expect shop.buy_stone(shop.stall()[free_stone]) fails Refusal.bench_in_use
  shop.clear_bench()
  expect shop.buy_stone(chosen) fails Refusal.unavailable
  expect shop.accounts.map(account => account.waste) == [chosen.grains]
}

test "sieves are bought in turn, and a new one serves for the powder in the mortar" {
  var shop = Shop { seed: 1, purse: 229 }
  shop.buy_stone(shop.stall()[free_stone])
  expect shop.buy_tool(:linen) fails Refusal.unavailable
  shop.buy_tool(:horsehair)
  expect shop.buy_tool(:horsehair) fails Refusal.unavailable
  expect shop.buy_tool(:linen) fails Refusal.too_poor
  expect shop.batch?.powder.sieve == :horsehair
}

test "no purse can buy a share in a caravan before the letter to Venice" {
  var shop = Shop { seed: 1, purse: 1000 }
  expect Tool.all.filter(tool => shop.can_buy(tool)) == [:horsehair, :galley]
  expect shop.buy_tool(:caravan) fails Refusal.unavailable
  shop.buy_tool(:galley)
  shop.buy_tool(:caravan)
  expect shop.purse == 510
  expect shop.stall().map(stone => stone.source) == [:badakhshan, :badakhshan, :venice, :offcut]
}
