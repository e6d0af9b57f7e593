import json
import test_tabs { BrowserTab, css, open_tab }
import ../helpers {
  caterinas_robe, from_first_jar, jars_of, midway, staged, taddeos_sky, with_deals,
}
import ../page_helpers { open_game, pour, purse_and_day }

with test_tabs

const heading = "An offer from the town"

fn offered() -> BrowserTab {
  open_game(with_deals(midway(20), unanswered: [taddeos_sky()]))
}

fn stated(tab: BrowserTab) -> List<Text> { tab.texts(css("dialog :is(.asked > *, dl > div)")) }

fn sell_next(tab: BrowserTab, grains: Int) {
  tab.click("Blending")
  pour(tab, 1, grains)
  tab.click(css(".counter button"))
}

test "the first offer follows the first whole picture's unveiling, and outlasts a reload" {
  tab = open_game(staged(:shepherd_sky, jars_of([(75, 55, 50)])))
  sell_next(tab, 50)
  tab.click("Take the money")
  expect not tab.is_visible(heading)
  sell_next(tab, 25)
  expect not tab.is_visible(heading)
  tab.click("Take the money")
  expect tab.is_visible(heading) and tab.is_focused("Try blends first")

  first = stated(tab)
  tab.reload()
  expect stated(tab) == first and first.has("Due Day 48")
}

test "an offer states its terms, and is accepted once for its advance" {
  tabs = [offered(), open_tab("/")]
  expect stated(tabs[1]) == [
    "Sky for the inn's sign",
    "150 grains, depth 44–56, purity 45+",
    "Master Taddeo sees steps of 6",
    "Fee 142 soldi",
    "Advance 47 soldi",
    "Due Day 28",
    "Forfeit 94 soldi",
  ]
  tabs[0].click("Accept")
  for tab in tabs {
    expect purse_and_day(tab) == ["347 soldi", "Day 20"] and not tab.is_visible("Accept")
  }
}

test "a declined offer is gone at no cost" {
  tab = offered()
  tab.click("Decline")
  tab.reload()
  expect purse_and_day(tab) == ["300 soldi", "Day 20"] and tab.count(css("dialog, .town")) == 0
}

test "blends can be tried before answering, but not delivered" {
  tab = offered()
  if each(true, false) {
    tab.click("Try blends first")
  } else {
    tab.press("escape")
    tab.click(css(".order.town"))
  }

  for at, grains in [90, 60] { pour(tab, at + 1, grains) }
  expect tab.is_disabled("Deliver for 102 soldi")
    and tab.has_text(css(".advice"), "Accept the offer first.")
  for step in ["Accept", "Deliver for 102 soldi"] { tab.click(step) }
  expect purse_and_day(tab) == ["449 soldi", "Day 20"]
}

test "a sale announces its own offer, and not one that was put aside" {
  tab = open_game(staged(:vault_sky, jars_of([(300, 91, 93)])))
  for (grains, work) in [(240, "a book of hours"), (60, "a pageant shield")] {
    sell_next(tab, grains)
    tab.click("Take the money")
    expect stated(tab)[0].ends_with(work)
    tab.press("escape")
  }

  expect tab.count(css("dialog")) == 0 and tab.count(css(".order.town")) == 2
}

test "two offers that are waiting at a reload are put one after the other" {
  tab = open_game(with_deals(midway(20), unanswered: [taddeos_sky(), caterinas_robe()]))
  for step in ["Decline", "Accept"] { tab.click(step) }
  expect purse_and_day(tab) == ["336 soldi", "Day 20"]
}

test "a tab that missed another's answer or delivery can't repeat it" {
  var books = with_deals(midway(20, held: [(300, 50, 45)]), unanswered: [taddeos_sky()])
  tab = open_game(books)
  books.accept(taddeos_sky())
  tab.store(:local, "shop", json.encode(books), is_heard: false)
  tab.click("Accept")
  expect purse_and_day(tab) == ["347 soldi", "Day 20"]

  tab.click(css(".order.town"))
  pour(tab, 1, 150)
  _ = books.deliver(taddeos_sky(), from_first_jar(150))
  tab.store(:local, "shop", json.encode(books), is_heard: false)
  tab.click("Deliver for 95 soldi")
  expect tab.is_visible("That isn't an open promise.")
  expect tab.stored(:local, "shop") == json.encode(books)
}
