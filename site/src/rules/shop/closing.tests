import ../../helpers {
  caterinas_robe, free_stone, from_first_jar, jars_of, nearly_finished, overstocked,
  sell_madonnas_robe, staged, taddeos_sky, wash_out, with_deals, work_stone,
}
import ../pigment { Percent }
import ../player { played }

test "the apothecary buys each jar that's left, once and in no time" {
  (day, fortune) = each((80, 3063), (70, 3163))
  var books = overstocked(day: day)
  sell_madonnas_robe(edit books)
  expect sell_madonnas_robe(edit books) fails Refusal.unavailable
  expect books.sell_off(overstocked().jars[1]) fails Refusal.shop_closed
  expect books.clearance == Clearance { jars: 3, grains: 95, paid: 63 }
  expect (books.day, books.purse) == (day, fortune)
  expect books.jars.is_empty() and books.weight_of(:apothecary) == 95
  expect json.try_decode<Shop>(json.encode(books)) == books
}

test "a jar that was sold by hand isn't counted again at the close" {
  var books = overstocked()
  books.sell_off(books.jars[1])
  sell_madonnas_robe(edit books)
  expect books.clearance == Clearance { jars: 2, grains: 15, paid: 13 }
  expect (books.purse, books.weight_of(:apothecary)) == (3063, 95)
}

test "two jars of the same blue are each rounded down" {
  var books = staged(:madonna_robe, jars_of([(100, 91, 93), (10, 91, 93)]), day: 80)
  sell_madonnas_robe(edit books)
  expect books.clearance == Clearance { jars: 2, grains: 20, paid: 24 } and books.purse == 3024
}

test "a jar that the last blend empties doesn't fetch even a soldo" {
  var books = nearly_finished(80)
  sell_madonnas_robe(edit books)
  expect books.clearance is none and books.purse == 3000
}

test "with two orders left, filling one sends the apothecary nothing" {
  var books = staged(:annunciation_robe, overstocked().jars, day: 80)
  sell_madonnas_robe(edit books)
  expect books.jars.map(jar => jar.pigment.grains) == [10, 80, 5]
  expect books.clearance is none and (books.purse, books.weight_of(:apothecary)) == (3000, 0)
}

test "the shop is cleared out whichever order comes last" {
  var books = staged(:annunciation_robe, jars_of([(100, 91, 93), (60, 86, 88)]), day: 80)
  sell_madonnas_robe(edit books)
  books.sell(:annunciation_robe, [Scoop { jar: 2, grains: 60 }])
  expect books.clearance == Clearance { jars: 1, grains: 10, paid: 12 } and books.purse == 3532
}

test "the apothecary's money goes toward the fine, and then the forfeits" {
  (day, fine, forfeits, fortune) =
    each((139, 2950, 94, 19), (140, 3000, 63, 0), (141, 3050, 13, 0), (150, 3063, 0, 0))
  var books = with_deals(overstocked(day: day), accepted: [taddeos_sky()])
  sell_madonnas_robe(edit books)
  expect (books.fine_taken, books.forfeits_taken, books.purse) == (fine, forfeits, fortune)
}

test "whatever is on the bench is thrown out, and fetches nothing" {
  (turns, washings) = each((0, none), (5, none), (5, some(0)), (5, some(2)), (5, some(5)))
  var books = overstocked(day: 78 - (washings else 0))
  books.buy_tool(:horsehair)
  stone = books.stall()[free_stone]
  work_stone(edit books, free_stone, turns: turns, washings: washings)
  washed = books.jars[3..].list()

  sell_madonnas_robe(edit books)
  expect books.batch is none and books.accounts.size == 2
  expect books.accounts[1].waste == stone.grains - shelf.grains_in(washed)
  expect (books.day, books.purse) == (80, 3013 + washed.sum(apothecary_price))
}

test "the bench is left alone until the last order" {
  var books = staged(:annunciation_robe, overstocked().jars)
  books.buy_stone(books.stall()[free_stone])
  on_bench = copy books.batch
  sell_madonnas_robe(edit books)
  expect books.batch == on_bench
}

data Spare { grains: u8, depth: Percent, purity: Percent, is_sold_by_hand: Bool }

test "selling jars by hand before the last order neither gains nor loses anything" (
  drawn: List<Spare>,
  day: u8,
) {
  spares = drawn[..min(drawn.size, shelf.most_jars - 1)]
  var held: List<(Size, Percent, Percent)> = [(100, 91, 93)]
  for spare in spares {
    held.push((Size(spare.grains) + 1, spare.depth, spare.purity))
  }

  var idle =
    with_deals(staged(:madonna_robe, jars_of(held), day: Size(day) + 20), accepted: [taddeos_sky()])
  var busy = copy idle
  for at, spare in spares {
    if spare.is_sold_by_hand { busy.sell_off(idle.jars[at + 1]) }
  }

  sell_madonnas_robe(edit idle)
  sell_madonnas_robe(edit busy)
  expect (idle.purse, idle.fine_taken, idle.forfeits_taken, idle.grains_to_apothecary)
    == (busy.purse, busy.fine_taken, busy.forfeits_taken, busy.grains_to_apothecary)
}

test "the prior pays for each day before the feast, and for no other" {
  expect Shop { seed: 1, day: feast_day - 3 }.reward() == 30
  expect Shop { seed: 1, day: each(feast_day, 1_000_000) }.reward() == 0
}

test "the prior fines each day after the feast, as far as the purse and the last fee go" {
  (day, taken, fortune) = each(
    (70, 0, 3100),
    (80, 0, 3000),
    (81, 50, 2950),
    (90, 500, 2500),
    (139, 2950, 50),
    (140, 3000, 0),
    (150, 3000, 0),
    (1_000_000_000, 3000, 0),
  )
  var shop = nearly_finished(day)
  sell_madonnas_robe(edit shop)
  expect (shop.fine_taken, shop.purse) == (taken, fortune)
  expect sell_madonnas_robe(edit shop) fails Refusal.unavailable
  expect (shop.fine_taken, shop.purse) == (taken, fortune)
}

test "a player who owes more than they have can still buy, wash and sell" {
  var shop = staged(:annunciation_robe, jars_of([(150, 91, 93)]), day: 500, purse: 0)
  shop.sell(:annunciation_robe, from_first_jar(60))
  expect shop.purse == 520 + 4 * 26
  shop.buy_tool(:horsehair)
  wash_out(edit shop, 0)
  shop.sell_off(shop.jars[1])
  expect shop.fine_taken == 0

  held = shop.purse + shop.jars[1..].sum(apothecary_price)
  sell_madonnas_robe(edit shop)
  expect shop.is_finished() and (shop.fine_taken, shop.purse) == (held + 1000, 0)
}

test "after the feast, holding back the last order to wash for the apothecary never pays" (
  seed: u32,
  position: u8,
  washings: u8,
) {
  var shop = Shop { ..nearly_finished(feast_day), seed, tools: Tool.all }
  work_stone(edit shop, position % 4, turns: 7)
  for _ in 0..=washings % 5 {
    if shop.batch?.has_blue_left() != true { break }
    shop.wash()
    shop.sell_off(shop.jars[1])
  }

  sell_madonnas_robe(edit shop)
  expect shop.purse < 3000
}

test "the town is paid at the end, after the prior, as far as the purse goes" {
  (day, fine, forfeits, fortune) =
    each((70, 0, 94, 3006), (138, 2900, 94, 6), (139, 2950, 50, 0), (150, 3000, 0, 0))
  var books = with_deals(nearly_finished(day), accepted: [taddeos_sky()])
  sell_madonnas_robe(edit books)
  expect (books.fine_taken, books.forfeits_taken, books.purse) == (fine, forfeits, fortune)
}

test "finishing the chapel breaks a promise that isn't yet due" {
  var books =
    with_deals(nearly_finished(70), accepted: [taddeos_sky(), caterinas_robe(offered_on: 65)])
  sell_madonnas_robe(edit books)
  expect (books.commissions(:broken).size, books.forfeits_taken, books.purse) == (2, 166, 2934)
}

test "an unanswered offer is gone when the chapel is finished" {
  var books = with_deals(nearly_finished(20), unanswered: [taddeos_sky()])
  sell_madonnas_robe(edit books)
  expect books.accept(taddeos_sky()) fails Refusal.unavailable
  expect books.purse == 3600
}

test "a finished shop spends no more days or money" {
  var shop = played(2)
  expect shop.wait_for_stones() fails Refusal.shop_closed
  expect shop.buy_stone(shop.stall()[0]) fails Refusal.shop_closed
  expect shop.wash() fails Refusal.shop_closed
  expect shop.sell_off(played(2, sales: 13).jars[0]) fails Refusal.shop_closed
  expect shop.buy_tool(:silk) fails Refusal.shop_closed
}
