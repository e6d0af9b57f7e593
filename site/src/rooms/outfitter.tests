import test_tabs { css }
import ../page_helpers { open_game, purse_and_day, put_offers_aside }
import ../rules/player { played }
import ../rules/shop { Shop }

with test_tabs

test "a sieve is paid for once, and sifts the next stone" {
  tab = open_game(Shop(1))
  expect tab.count(css(".affordable")) == 1
  tab.click("Outfitter")
  expect tab.is_disabled("Buy for 110 soldi, Letter to Venice")
  tab.click("Buy for 50 soldi, Horsehair sieve")
  expect purse_and_day(tab) == ["10 soldi", "Day 1"] and tab.count(css(".affordable")) == 0
  expect tab.texts(css(".deal")) == [
    "Yours",
    "Buy for 180 soldi",
    "420 soldi, after the Linen sieve",
    "Buy for 110 soldi",
    "380 soldi, after the Letter to Venice",
  ]

  tab.click("Workshop")
  tab.click("Take it free, stone 4")
  tab.click("Turn the pestle")
  tab.click("Stop and knead")

  // The stone is 26% blue, so it has 148 grains of gray, and the sieve catches a quarter.
  expect tab.texts(css(".readings dd")) == ["200 grains", "163", "0", "37"]
}

test "a letter to Venice brings its stone to the stall" {
  tab = open_game(played(1, sales: 2))
  put_offers_aside(tab)
  tab.click("Outfitter")
  tab.click("Buy for 110 soldi, Letter to Venice")
  tab.click("Workshop")
  expect tab.texts(css(".stone h3"))
    == ["Venetian stone", "Venetian stone", "Pedlar's stone", "Mason's offcut"]
}

test "each ware says what it does" {
  tab = open_game(Shop(1))
  tab.click("Outfitter")
  promises = [
    "25% of",
    "50% of",
    "75% of",
    "58% blue, with a depth near 77",
    "74% blue, with a depth near 90",
  ]
  for i, promise in promises { expect tab.texts(css(".ware p"))[i].contains(promise) }
}
