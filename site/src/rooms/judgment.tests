// The hints that say when an order is out of reach.
import test_tabs { BrowserTab, css, open_tab }
import ../helpers { jars_of, midway, staged, stocked, taddeos_sky, with_deals }
import ../page_helpers { card_of, open_game, pour }
import ../rules/orders { Order }
import ../rules/pigment { Percent }

with test_tabs

fn open_order(order: Order, held: [(Size, Percent, Percent)]) -> BrowserTab {
  tab = open_game(staged(order, jars_of(held)))
  tab.click("Blending")
  tab
}

fn stuck(tab: BrowserTab) -> List<Text> { tab.texts(css(".hint.stuck")) }

test "with a bare shelf, the room says where to begin" {
  tab = open_tab("/")
  tab.click("Blending")
  expect tab.has_text(css(".hint"), "Buy a stone in the workshop")
}

test "the room says when no blend of these jars could do" {
  tab = open_game(stocked())
  tab.click("Blending")
  expect tab.count(css(".stuck")) == 0
  tab.click(card_of(:noah_sky))
  expect tab.has_text(css(".stuck"), "Your jars are too deep for this.")
}

// Jar 3 is just short of the robe's purity, and jar 4 is short of its depth too.
test "the hint says which way the jars fall short" {
  var books = stocked()
  for _ in 0..2 { books.sell_off(books.jars[0]) }
  is_pale = each(true, false)
  if is_pale { books.sell_off(books.jars[0]) }
  tab = open_game(books)
  tab.click(card_of(:shepherd_robe))
  fault = if is_pale { "pale" } else { "gray" }
  expect tab.has_text(css(".stuck"), "Your jars are too {fault} for this.")
}

const not_both = "These jars can give the depth or the purity, but not both at once."
const grind_paler = "{not_both} Wash a pure blue ground paler."
const buy_deeper = "{not_both} Wash a pure blue from a deeper stone."

// The sky for The Flight into Egypt is 90 grains, of depth 46 to 54 and purity 64.
test "a sky is out of reach if every blend that's pure enough is too deep" {
  tab = open_order(:flight_sky, [(90, 80, 90), (90, 40, 40)])
  expect stuck(tab) == [grind_paler]
}

test "a sky isn't out of reach if it takes three jars to fill it" {
  tab = open_order(:flight_sky, [(90, 80, 90), (90, 40, 40), (30, 45, 80)])
  expect stuck(tab).is_empty()
  for at, grains in [20, 40, 30] { pour(tab, at + 1, grains) }
  expect tab.is_visible("Monna Lucia will take it.")
}

test "a sky isn't out of reach if just one blend fills it" {
  tab = open_order(:flight_sky, [(90, 70, 80), (90, 46, 56)])
  expect stuck(tab).is_empty()
  for at, grains in [30, 60] { pour(tab, at + 1, grains) }
  expect tab.is_visible("Monna Lucia will take it.")
}

test "a point of purity less, or a grain less, puts that sky out of reach" {
  expect stuck(open_order(:flight_sky, [(90, 70, 80), (90, 46, 55)])) == [grind_paler]
  expect stuck(open_order(:flight_sky, [(29, 70, 80), (90, 46, 56)]))
    == ["Your jars are too gray for this. You need more early washings, or a finer sieve."]
}

// That picture's robe is 45 grains, of depth 74 and purity 76.
test "a robe or a sky needs a deeper stone if every blend that's pure enough is too pale" {
  expect stuck(open_order(:flight_robe, [(45, 80, 60), (45, 60, 85)])) == [buy_deeper]
  expect stuck(open_order(:flight_sky, [(90, 60, 40), (90, 30, 80)])) == [buy_deeper]
}

test "the hint appears when another tab sells off the jar that was needed" {
  tab = open_order(:flight_sky, [(90, 80, 90), (90, 40, 40), (30, 45, 80)])
  other = open_tab("/")
  for step in ["Jar 3: 30 grains, depth 45, purity 80", "Sell for 16 soldi"] { other.click(step) }
  expect stuck(tab) == [grind_paler]
}

test "a commission that's one grain too gray is refused, and hinted at" {
  tab = open_game(with_deals(midway(20, held: [(149, 50, 45), (1, 50, 44)]), accepted: [
    taddeos_sky(),
  ]))
  tab.click(css(".order.town"))
  pour(tab, 1, 149)
  pour(tab, 2, 1)
  expect tab.is_visible("It's too gray.") and tab.is_disabled("Deliver for 95 soldi")
  expect tab.has_text(css(".stuck"), "Your jars are too gray for this.")
}

test "a commission is out of reach if every blend that's pure enough is too deep" {
  books = midway(20, held: [(150, 80, 60), (150, 40, 30)])
  tab = open_game(with_deals(books, accepted: [taddeos_sky()]))
  tab.click(css(".order.town"))
  expect stuck(tab) == [grind_paler]
}
