import test_tabs { css, open_tab }
import ../rules/player { played }
import ../helpers { open_game, purse_and_day, stocked }
import ../rules/shelf { Scoop }

with test_tabs

test "the chapel lists each blue, and what the prior would pay today" {
  var books = stocked()
  books.sell(:shepherd_robe, [Scoop { jar: 1, grains: 20 }, Scoop { jar: 2, grains: 5 }])
  tab = open_game(books)
  tab.click("Chapel")
  expect tab.texts(css(".sample"))
    == ["Robe for The Good Shepherd depth 65.8, purity 69.6, 44 soldi"]
  expect tab.has_text(css(".stage header"), "Today that would be 720 soldi.")
}

test "the game goes on after the feast" {
  var late = stocked()
  for _ in 0..36 { late.wait_for_stones() }
  tab = open_game(late)
  tab.click("Take it free, stone 4")
  tab.click("Chapel")
  expect purse_and_day(tab) == ["38 soldi", "Day 82"]
  expect tab.has_text(css(".stage header"), "too late for the prior's reward")
}

test "a new game has to be confirmed" {
  tab = open_game(stocked())
  for step in ["Chapel", "New game", "Cancel"] { tab.click(step) }
  expect purse_and_day(tab) == ["38 soldi", "Day 8"]
  for step in ["New game", "Start again"] { tab.click(step) }
  expect purse_and_day(tab) == ["60 soldi", "Day 1"] and tab.is_visible("Choose a stone")
}

test "each sample is the color of its own sale" {
  books = played(1, sales: 4)
  tab = open_game(books)
  tab.click("Chapel")
  for i, sale in books.sales {
    blue = color_of(sale.jar.shade() else panic("no jar is sold empty"))
    style = tab.attribute(css(".sample:nth-child({i + 1}) .swatch"), "style")
    expect style == "background-color: rgb({blue.red()}, {blue.green()}, {blue.blue()});"
  }
}

test "a yes to giving up one game doesn't erase the next, which another tab has begun" {
  tab = open_game(played(2))
  tab.click("New game")
  other = open_tab("/")
  for step in ["New game", "Start again", "Take it free, stone 4"] { other.click(step) }
  tab.click("Start again")
  expect purse_and_day(other) == ["60 soldi", "Day 3"] and other.is_visible("Grind it")
  expect tab.is_visible("The game has moved on in another tab, so it has been kept.")
}

test "a game that has never been saved can be given up too" {
  tab = open_tab("/")
  if each(true, false) {
    tab.set_storage_full(true)
    tab.click("Take it free, stone 4")
  }

  for step in ["Chapel", "New game", "Start again"] { tab.click(step) }
  expect purse_and_day(tab) == ["60 soldi", "Day 1"] and tab.is_visible("Choose a stone")
}
