// Clearing out the shop, when the chapel is finished.
import json
import ../helpers {
  free_stone, jars_of, nearly_finished, overstocked, sell_madonnas_robe, staged, taddeos_sky,
  with_deals, work_stone,
}
import ./pigment { Percent }
import ./shelf { Scoop }
import ./shop { Clearance, Refusal, Shop }

test "the apothecary buys each jar that's left, once and in no time" {
  (day, fortune) = each((80, 3063), (70, 3163))
  var books = overstocked(day: day)
  sell_madonnas_robe(edit books)
  expect sell_madonnas_robe(edit books) fails Refusal.not_on_offer
  expect books.sell_off(overstocked().jars[1]) fails Refusal.shop_closed
  expect books.clearance == Clearance { jars: 3, grains: 95, paid: 63 }
  expect (books.day, books.purse) == (day, fortune)
  expect books.jars.is_empty() and books.weight_of(:apothecary) == 95
  expect json.try_decode<Shop>(json.encode(books)) == books
}

test "a jar that was sold by hand isn't counted again at the close" {
  var books = overstocked()
  books.sell_off(books.jars[1])
  sell_madonnas_robe(edit books)
  expect books.clearance == Clearance { jars: 2, grains: 15, paid: 13 }
  expect (books.purse, books.weight_of(:apothecary)) == (3063, 95)
}

test "two jars of the same blue are each rounded down" {
  var books = staged(:madonna_robe, jars_of([(100, 91, 93), (10, 91, 93)]), day: 80)
  sell_madonnas_robe(edit books)
  expect books.clearance == Clearance { jars: 2, grains: 20, paid: 24 } and books.purse == 3024
}

test "a jar that the last blend empties doesn't fetch even a soldo" {
  var books = nearly_finished(80)
  sell_madonnas_robe(edit books)
  expect books.clearance is none and books.purse == 3000
}

test "with two orders left, filling one sends the apothecary nothing" {
  var books = staged(:annunciation_robe, overstocked().jars, day: 80)
  sell_madonnas_robe(edit books)
  expect books.jars.map(jar => jar.pigment.grains) == [10, 80, 5]
  expect books.clearance is none and (books.purse, books.weight_of(:apothecary)) == (3000, 0)
}

test "the shop is cleared out whichever order comes last" {
  var books = staged(:annunciation_robe, jars_of([(100, 91, 93), (60, 86, 88)]), day: 80)
  sell_madonnas_robe(edit books)
  books.sell(:annunciation_robe, [Scoop { jar: 2, grains: 60 }])
  expect books.clearance == Clearance { jars: 1, grains: 10, paid: 12 } and books.purse == 3532
}

test "the apothecary's money goes toward the fine, and then the forfeits" {
  (day, fine, forfeits, fortune) =
    each((139, 2950, 94, 19), (140, 3000, 63, 0), (141, 3050, 13, 0), (150, 3063, 0, 0))
  var books = with_deals(overstocked(day: day), accepted: [taddeos_sky()])
  sell_madonnas_robe(edit books)
  expect (books.fine_taken, books.forfeits_taken, books.purse) == (fine, forfeits, fortune)
}

test "whatever is on the bench is thrown out, and fetches nothing" {
  (turns, washings) = each((0, none), (5, none), (5, some(0)), (5, some(2)), (5, some(5)))
  var books = overstocked(day: 78 - (washings else 0))
  books.buy_tool(:horsehair)
  stone = books.stall()[free_stone]
  work_stone(edit books, free_stone, turns: turns, washings: washings)
  washed = books.jars[3..].list()

  sell_madonnas_robe(edit books)
  expect books.batch is none and books.accounts.size == 2
  expect books.accounts[1].waste == stone.grains - shelf.grains_in(washed)
  expect (books.day, books.purse) == (80, 3013 + washed.sum(shop.apothecary_price))
}

test "the bench is left alone until the last order" {
  var books = staged(:annunciation_robe, overstocked().jars)
  books.buy_stone(books.stall()[free_stone])
  work = copy books.batch
  sell_madonnas_robe(edit books)
  expect books.batch == work
}

data Spare { grains: u8, depth: Percent, purity: Percent, is_sold_by_hand: Bool }

test "selling jars by hand before the last order neither gains nor loses anything" (
  drawn: List<Spare>,
  day: u8,
) {
  spares = drawn[..min(drawn.size, shelf.most_jars - 1)]
  var held: List<(Size, Percent, Percent)> = [(100, 91, 93)]
  for spare in spares {
    held.push((Size(spare.grains) + 1, spare.depth, spare.purity))
  }

  var idle =
    with_deals(staged(:madonna_robe, jars_of(held), day: Size(day) + 20), accepted: [taddeos_sky()])
  var busy = copy idle
  for at, spare in spares {
    if spare.is_sold_by_hand { busy.sell_off(idle.jars[at + 1]) }
  }

  sell_madonnas_robe(edit idle)
  sell_madonnas_robe(edit busy)
  expect (idle.purse, idle.fine_taken, idle.forfeits_taken, idle.grains_to_apothecary)
    == (busy.purse, busy.fine_taken, busy.forfeits_taken, busy.grains_to_apothecary)
}
