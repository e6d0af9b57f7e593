import ../helpers {
  free_stone, from_first_jar, fully_stocked, jars_of, nearly_finished, sell_madonnas_robe, staged,
  wash_out, work_stone,
}

test "scoops take no more than a jar holds, and an emptied jar leaves the shelf" {
  jars = jars_of([(20, 60, 50), (40, 30, 20)])
  scoops = [Scoop { jar: 2, grains: 10 }, Scoop { jar: 1, grains: 99 }, Scoop { jar: 7, grains: 5 }]
  expect shelf.mix(jars, scoops) == Blend { grains: 30, total_depth: 1500, total_purity: 1200 }
  expect shelf.remains(jars, scoops) == jars_of([(0, 60, 50), (30, 30, 20)])[1..]
}

test "a jar that's named twice gives only its first scoop" {
  jars = jars_of([(20, 60, 50)])
  scoops = [Scoop { jar: 1, grains: 15 }, Scoop { jar: 1, grains: 18 }]
  expect shelf.mix(jars, scoops) == Blend { grains: 15, total_depth: 900, total_purity: 750 }
  expect shelf.remains(jars, scoops) == jars_of([(5, 60, 50)])
}

test "a stone can be bought only once, and only for an empty bench" {
  var shop = Shop(1)
  chosen = shop.stall()[0]
  shop.buy_stone(chosen)
  expect shop.buy_stone(shop.stall()[free_stone]) fails Refusal.bench_in_use
  shop.clear_bench()
  expect shop.buy_stone(chosen) fails Refusal.not_on_offer
  expect shop.accounts.map(account => account.waste) == [chosen.grains]
}

test "a full shelf stops the washing until a jar is sold off" {
  var shop = fully_stocked()
  expect wash_out(edit shop, free_stone) fails Refusal.shelf_full
  fifth = shop.jars[4]
  shop.sell_off(fifth)
  expect shop.sell_off(fifth) fails Refusal.not_on_offer
  shop.wash()
  expect shop.jars.map(jar => jar.number) == [1, 2, 3, 4, 6, 7, 8, 9, 10, 11]
}

fn expect_no_washing(shop: Shop, why: Refusal) {
  var tried = copy shop
  expect tried.wash() fails why
  expect tried == shop
}

test "a washing that's refused costs nothing, whatever the reason" {
  var shop = Shop(1)
  expect_no_washing(shop, :nothing_to_wash)
  shop.buy_stone(shop.stall()[0])
  shop.grind()
  expect_no_washing(shop, :nothing_to_wash)
  shop.knead()
  for _ in 0..5 { shop.wash() }
  expect_no_washing(shop, :nothing_to_wash)

  var crowded = fully_stocked()
  work_stone(edit crowded, 0, turns: 1)
  expect_no_washing(crowded, :shelf_full)
}

test "an empty purse can always earn again" (seed: u32, owned: List<Tool>) {
  var shop = Shop { seed, purse: 0, tools: owned }
  expect shop.buy_stone(shop.stall()[0]) fails Refusal.too_poor
  wash_out(edit shop, free_stone)
  shop.sell_off(shop.jars[0])
  expect shop.purse > 0
}

test "sieves are bought in turn, and a new one serves for the powder in the mortar" {
  var shop = Shop { seed: 1, purse: 229 }
  shop.buy_stone(shop.stall()[free_stone])
  expect shop.buy_tool(:linen) fails Refusal.not_on_offer
  shop.buy_tool(:horsehair)
  expect shop.buy_tool(:horsehair) fails Refusal.not_on_offer
  expect shop.buy_tool(:linen) fails Refusal.too_poor
  expect shop.batch?.powder.sieve == :horsehair
}

test "no purse can buy a share in a caravan before the letter to Venice" {
  var shop = Shop { seed: 1, purse: 1000 }
  expect Tool.all.filter(tool => shop.can_buy(tool)) == [:horsehair, :galley]
  expect shop.buy_tool(:caravan) fails Refusal.not_on_offer
  shop.buy_tool(:galley)
  shop.buy_tool(:caravan)
  expect shop.purse == 510
  expect shop.stall().map(stone => stone.source) == [:badakhshan, :badakhshan, :venice, :offcut]
}

test "the prior pays for each day before the feast, and for no other" {
  expect Shop { seed: 1, day: feast_day - 3 }.reward() == 30
  expect Shop { seed: 1, day: each(feast_day, 1_000_000) }.reward() == 0
}

test "the prior fines each day after the feast, as far as the purse and the last fee go" {
  (day, taken, fortune) = each(
    (70, 0, 3100),
    (80, 0, 3000),
    (81, 50, 2950),
    (90, 500, 2500),
    (139, 2950, 50),
    (140, 3000, 0),
    (150, 3000, 0),
    (1_000_000_000, 3000, 0),
  )
  var shop = nearly_finished(day)
  sell_madonnas_robe(edit shop)
  expect (shop.fine_taken, shop.purse) == (taken, fortune)
  expect sell_madonnas_robe(edit shop) fails Refusal.not_on_offer
  expect (shop.fine_taken, shop.purse) == (taken, fortune)
}

test "a player who owes more than they have can still buy, wash and sell" {
  var shop = staged(:annunciation_robe, jars_of([(150, 91, 93)]), day: 500, purse: 0)
  shop.sell(:annunciation_robe, from_first_jar(60))
  expect shop.purse == 520 + 4 * 26
  shop.buy_tool(:horsehair)
  wash_out(edit shop, 0)
  shop.sell_off(shop.jars[1])
  expect shop.fine_taken == 0

  held = shop.purse + shop.jars[1..].sum(apothecary_price)
  sell_madonnas_robe(edit shop)
  expect shop.is_finished() and (shop.fine_taken, shop.purse) == (held + 1000, 0)
}

test "after the feast, holding back the last order to wash for the apothecary never pays" (
  seed: u32,
  position: u8,
  washings: u8,
) {
  var shop = Shop { ..nearly_finished(feast_day), seed, tools: Tool.all }
  work_stone(edit shop, position % 4, turns: 7)
  for _ in 0..=washings % 5 {
    if shop.batch?.next_washing() is none { break }
    shop.wash()
    shop.sell_off(shop.jars[1])
  }

  sell_madonnas_robe(edit shop)
  expect shop.purse < 3000
}

test "a jar from a wretched offcut is still worth a soldo" {
  var shop = Shop { seed: 68, purse: 0 }
  wash_out(edit shop, free_stone)
  shop.sell_off(shop.jars[0])
  expect shop.purse == 1
}
