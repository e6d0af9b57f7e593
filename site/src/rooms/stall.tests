import test_tabs { css }
import ../page_helpers { open_game, purse_and_day }
import ../rules/shop { Shop }

with test_tabs

test "the stall describes a stone by its skin, and not by its heart" {
  tab = open_game(Shop(1))

  // This one's skin is 50% blue, and its heart is 59%.
  expect tab.texts(css(".stone:nth-child(2) p"))
    == ["323 grains", "Looks about 50% blue", "Depth near 65"]
  expect tab.count(css(".stone:nth-child(2) .vein")) == 8
}

test "buying a stone costs its price and two days, and outlasts a reload" {
  tab = open_game(Shop(1))
  tab.click("Buy for 22 soldi, stone 2")
  tab.reload()
  expect purse_and_day(tab) == ["38 soldi", "Day 3"]
  expect tab.count(css(".stone")) == 0
}

test "waiting brings other stones, but reloading doesn't" {
  tab = open_game(Shop(1))
  before = tab.texts(css(".stone"))
  tab.reload()
  expect tab.texts(css(".stone")) == before
  tab.click("Wait for other stones")
  expect tab.texts(css(".stone")) != before
  expect purse_and_day(tab) == ["60 soldi", "Day 3"]
}

test "a thin purse can still take the offcut" {
  var poor = Shop(1)
  poor.buy_tool(:horsehair)
  tab = open_game(poor)
  expect tab.is_disabled("Buy for 22 soldi, stone 2")
  tab.click("Take it free, stone 4")
  expect purse_and_day(tab) == ["10 soldi", "Day 3"]
}
