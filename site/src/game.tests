import json
import test_tabs { BrowserTab, css, open_tab }
import ./helpers {
  caterinas_robe, midway, nearly_finished, overstocked, sell_madonnas_robe, taddeos_sky, with_deals,
}
import ./page_helpers { open_game, purse_and_day, put_offers_aside, weigh_out_madonnas_robe }

with test_tabs

// The sky is due on day 28.
fn at_basin(day: Size) -> Shop { with_deals(midway(day), accepted: [taddeos_sky()]) }

fn at_stall(day: Size) -> Shop {
  var books = at_basin(day)
  books.clear_bench()
  books
}

fn is_saved(tab: BrowserTab, books: Shop) -> Bool {
  tab.stored(:local, "shop") == json.encode(books)
}

const sky_at_stake = "The sky for the inn's sign is due on day 28, and its forfeit is 94 soldi."
const move_is_off = "The game has moved on in another tab, so that move is off."

test "a move that ends on the due day asks nothing" {
  (books, step) = each((at_basin(27), "Wash the dough"), (at_stall(26), "Wait for other stones"))
  tab = open_game(books)
  tab.click(step)
  expect tab.count(css("dialog")) == 0 and purse_and_day(tab) == ["300 soldi", "Day 28"]
}

test "a move that passes the due day asks first, and a no changes nothing" {
  set_time_limit(120s)

  (books, step) = each(
    (at_stall(27), "Wait for other stones"),
    (at_stall(27), "Take it free, stone 4"),
    (at_basin(28), "Wash the dough"),
    (at_basin(28), css(".scene")),
  )
  tab = open_game(books)
  tab.click(step)
  expect tab.has_text(css("dialog"), sky_at_stake)
  tab.click("Go back")
  expect is_saved(tab, books)

  tab.click(step)
  tab.click("Break my word")
  expect purse_and_day(tab) == ["300 soldi", "94 soldi", "Day 29"]
}

test "pressing Enter once too often doesn't break a promise" {
  tab = open_game(at_basin(28))
  tab.press_in("Wash the dough", "enter")
  expect tab.is_visible("Break your promise?")
  tab.press("enter")
  expect is_saved(tab, at_basin(28))
}

test "nothing is asked about an unanswered offer, or a promise that's broken already" {
  (books, shown) = each(
    (with_deals(midway(20), unanswered: [taddeos_sky()]), "300 soldi, Day 21"),
    (at_basin(39), "300 soldi, 94 soldi, Day 40"),
  )
  tab = open_game(books)
  put_offers_aside(tab)
  tab.click("Wash the dough")
  expect tab.count(css("dialog")) == 0 and purse_and_day(tab).join(", ") == shown
}

test "the question names each forfeit" {
  tab = open_game(with_deals(midway(28), accepted: [taddeos_sky(), caterinas_robe()]))
  tab.click("Wash the dough")
  expect tab.is_visible("Break 2 promises?")
  expect tab.has_text(
    css("dialog"),
    "{sky_at_stake} The robe for the dyers' banner is due on day 28, and its forfeit is 72 soldi.",
  )
  tab.click("Break my word")
  expect purse_and_day(tab) == ["300 soldi", "166 soldi", "Day 29"]
}

test "the last sale asks about a promise that isn't yet due" {
  books = with_deals(nearly_finished(70), accepted: [taddeos_sky(), caterinas_robe(offered_on: 65)])
  tab = open_game(books)
  weigh_out_madonnas_robe(tab)
  tab.click("Sell for 1,000 soldi")
  expect tab.is_visible(
    "This sale finishes the chapel, and closes the shop. The robe for the dyers' banner is due on day 73, and its forfeit is 72 soldi."
  )
  tab.click("Go back")
  expect is_saved(tab, books) and tab.count(css("dialog")) == 0

  for step in ["Sell for 1,000 soldi", "Break my word", "Take the money"] { tab.click(step) }
  expect tab.is_visible("You retire with 2,934 soldi, as the envy of Florence.")
  expect tab.is_visible("You kept 0 promises and broke 2. The town took 166 soldi.")
}

test "the shop isn't cleared out until the player agrees to break an open promise" {
  books = with_deals(overstocked(), accepted: [taddeos_sky(offered_on: 75)])
  tab = open_game(books)
  weigh_out_madonnas_robe(tab)
  for step in ["Sell for 1,000 soldi", "Go back"] { tab.click(step) }
  expect is_saved(tab, books) and purse_and_day(tab) == ["2,000 soldi", "Day 80"]
  expect tab.texts(css(".taken")) == ["90 of 100", "0 of 80", "0 of 5"]

  for step in ["Sell for 1,000 soldi", "Break my word", "Take the money"] { tab.click(step) }
  expect purse_and_day(tab) == ["2,969 soldi", "Day 80"]
}

test "a tab that missed the close isn't paid for any jar again" {
  var closed = overstocked()
  sell_madonnas_robe(edit closed)
  tab = open_game(overstocked())
  weigh_out_madonnas_robe(tab)
  tab.store(:local, "shop", json.encode(closed), is_heard: false)
  steps: List<Text> = each(
    ["Sell for 1,000 soldi"],
    ["Workshop", "Jar 2: 80 grains, depth 70, purity 60", "Sell for 50 soldi"],
  )
  for step in steps { tab.click(step) }
  expect is_saved(tab, closed) and purse_and_day(tab) == ["3,063 soldi", "Day 80"]
}

test "the move is off if another tab moves while the question is open" {
  tab = open_game(at_stall(27))
  tab.click("Wait for other stones")
  other = open_tab("/")
  steps = each(
    ["Outfitter", "Buy for 50 soldi, Horsehair sieve"],
    ["Wait for other stones", "Break my word"],
  )
  for step in steps { other.click(step) }
  moved = other.stored(:local, "shop")
  tab.click("Break my word")
  expect tab.stored(:local, "shop") == moved and tab.is_visible(move_is_off)
}

test "a tab that missed another's move doesn't break a promise unasked" {
  tab = open_game(at_basin(27))
  tab.store(:local, "shop", json.encode(at_basin(28)), is_heard: false)
  tab.click("Wash the dough")
  expect is_saved(tab, at_basin(28)) and tab.is_visible(move_is_off)
  tab.click("Wash the dough")
  expect tab.has_text(css("dialog"), sky_at_stake)
}
