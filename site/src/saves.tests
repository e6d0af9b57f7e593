// Which saves load, and which are refused.
import json
import test_tabs { css }
import ./helpers { forged, fully_stocked, jars_of, midway, staged, stocked, taddeos_sky, wash_out }
import ./page_helpers { ending, open_save, purse_and_day, unfined }
import ./rules/commissions { Deal }
import ./rules/pigment { Blend }
import ./rules/player
import ./rules/shelf { Jar }
import ./rules/shop { Fate, Refusal, Sale, Shop }

test "the save reads back after every move of a game" {
  var books = Shop(each(0..3))
  while not books.is_finished() {
    player.make(edit books, player.next_move(books))
    expect json.try_decode<Shop>(json.encode(books)) == books
  }
}

test "a saved shop reads back, unless its grains don't add up" {
  var books = Shop(1)
  wash_out(edit books, 0)
  expect json.try_decode<Shop>(json.encode(books)) == books
  expect forged(books, `{"grains_to_apothecary":1}`) is none
}

// Whether a save of ten jars loads, with this shelf and count of jars filled put in by hand.
fn loads_with_shelf(jars: List<Jar>, jars_filled: Int) -> Bool {
  forged(fully_stocked(), json.fill(`{"jars":?,"jars_filled":?}`, jars, jars_filled)) is not none
}

test "a save is refused if two jars have one number, or the next jar would repeat one" {
  var jars = copy fully_stocked().jars
  expect loads_with_shelf(jars, 10) and not loads_with_shelf(jars, 9)
  jars[each(1, 9)].number = 1
  expect not loads_with_shelf(jars, 10)
}

test "a save is refused if it has an eleventh jar, though its grains add up" {
  var jars = copy fully_stocked().jars
  expect loads_with_shelf(jars, 11)
  jars[0].pigment.grains -= 1
  jars.push(Jar { ..jars_of([(1, 50, 50)])[0], number: 11 })
  expect not loads_with_shelf(jars, 11)
}

test "a save is refused if it has an empty jar, though its grains add up" {
  var jars = copy fully_stocked().jars
  left = each(0, 1)
  jars[1].pigment.grains += jars[0].pigment.grains - left
  jars[0].pigment.grains = left
  expect loads_with_shelf(jars, 10) == (left == 1)
}

test "a save is refused if a sale falls short or is repeated, or a commission comes too soon" {
  books = staged(:shepherd_robe, jars_of([(50, 45, 35)]))
  sky = books.sales[0]
  expect sky.jar == Blend { grains: 50, total_depth: 2250, total_purity: 1750 }
  expect forged(books, json.fill(`{"sales":[?]}`, sky)) == books

  too_gray = Sale { ..sky, jar: Blend { ..sky.jar, total_purity: 1749 } }
  expect forged(books, json.fill(`{"sales":[?]}`, too_gray)) is none

  // The second sale has the jar's 50 grains, so the grains still add up.
  expect forged(books, json.fill(`{"jars":[],"sales":[?,?]}`, sky, sky)) is none

  promise = Deal { commission: taddeos_sky(), stage: :accepted }
  expect forged(books, json.fill(`{"deals":[?]}`, promise)) is none
}

// Whether a save loads if its jars have become these deliveries of one sky, so its grains add up.
fn loads_with_deliveries(delivered: [Blend]) -> Bool {
  books = midway(20, held: delivered.map(blend => (blend.grains, 50, 45)))
  deals = delivered.map(blend => Deal { commission: taddeos_sky(), stage: :delivered(blend) })
  forged(books, json.fill(`{"jars":[],"deals":?}`, deals)) is not none
}

test "a save is refused if a delivery in it falls short or is repeated" {
  barely = Blend { grains: 150, total_depth: 150 * 44, total_purity: 150 * 45 }
  expect loads_with_deliveries([barely])
  expect not loads_with_deliveries([barely, barely])
  expect not loads_with_deliveries([Blend { ..barely, grains: 149 }])
  expect not loads_with_deliveries([Blend { ..barely, total_depth: 150 * 44 - 1 }])
  expect not loads_with_deliveries([Blend { ..barely, total_purity: 150 * 45 - 1 }])
}

test "a save is refused if a commission in it is out of range" {
  grains = each(99, 100, 200, 201)
  deals = json.encode([Deal { commission: taddeos_sky(), stage: :accepted }].list())
    .replace("150", "{grains}")
  expect (forged(midway(20), `{"deals":` + deals + `}`) is not none) == (100 <= grains <= 200)
}

test "a damaged save is owned up to, and a new game can be played" with test_tabs {
  twin_jars = json.encode(stocked()).replace(`"number":2`, `"number":1`)
  tab = open_save(if each(true, false) { "lapis" } else { twin_jars })
  notice = "Your saved game couldn't be read, so this is a new one."
  expect tab.is_visible(notice)
  tab.click("Take it free, stone 4")
  expect tab.is_visible("Grind it") and not tab.is_visible(notice)
}

// Earlier versions of the game wrote these, so don't regenerate them. Each is named for the version
// that wrote it, oldest first.
const first_version: [u8] = embed "old_saves/first-version-one-order-filled.json"
const before_the_fine: [u8] = embed "old_saves/before-the-fine-finished-late.json"
const before_commissions: [u8] = embed "old_saves/before-commissions-six-orders-filled.json"
const before_clearing_out: [u8] = embed "old_saves/before-clearing-out-finished-with-jars.json"

test "a game that was saved by the first version can be played on" {
  var books = json.decode<Shop>(first_version.utf8_lossy())
  books.wash()
  expect (books.day, books.purse) == (12, 48)
  expect books.jars.map(jar => jar.number) == [1, 2, 6, 7]
  expect Fate.all.map(fate => books.weight_of(fate)) == [25, 0, 62, 64, 167, 213]
}

test "a game that was finished late before there was a fine keeps its fortune" with test_tabs {
  tab = open_save(before_the_fine.utf8_lossy())
  expect ending(tab)
    == ["You retire with 3,000 soldi, as the seller of the best blue in Italy.", unfined]
  expect purse_and_day(tab) == ["3,000 soldi", "Day 150"]
}

test "an older save gets offers only for the pictures that it has yet to complete" {
  var books = json.decode<Shop>(before_commissions.utf8_lossy())
  expect books.sales.size == 6 and books.deals.is_empty() and books.owed() == 0
  while not books.is_finished() { player.make(edit books, player.next_move(books)) }
  expect books.deals.map(deal => deal.commission.work) == [:shrine, :tray, :book, :shield]
}

test "a game that was finished before the shop was cleared out keeps its fortune and its jars"
    with test_tabs {
  tab = open_save(before_clearing_out.utf8_lossy())
  expect ending(tab)
    == ["You retire with 3,000 soldi, as the seller of the best blue in Italy.", unfined]
  tab.click("Ledger")
  expect tab.texts(css(".readings div"))[2..4] == ["On the shelf 95", "At the apothecary's 0"]

  var books = json.decode<Shop>(before_clearing_out.utf8_lossy())
  expect books.sell_off(books.jars[0]) fails Refusal.shop_closed
}

test "a save is still written with the names that earlier versions gave it" {
  written = before_clearing_out.utf8_lossy()
  expect json.encode(json.decode<Shop>(written)) == written.trim()
}
