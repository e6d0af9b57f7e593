import test_tabs { css, open_tab }
import ../helpers {
  free_stone, from_first_jar, midway, stocked, taddeos_sky, with_deals, work_stone,
}
import ../page_helpers { open_game }

with test_tabs

test "the ledger follows each grain to where it is now" {
  var books = stocked()
  books.sell(:shepherd_robe, from_first_jar(25))
  books.sell_off(books.jars[4])
  books.buy_tool(:horsehair)
  work_stone(edit books, free_stone, turns: 1)
  batch = books.batch else panic("a stone was just bought")
  (second, sifted) = (batch.powder.stone.outside.grains, batch.powder.siftings())

  tab = open_game(books)
  tab.click("Ledger")
  expect tab.is_visible("You have bought {323 + second} grains of stone.")
  expect tab.texts(css(".readings dd"))
    == ["25", "0", "104", "14", "{second - sifted}", "{180 + sifted}"]
  expect tab.texts(css("tbody td")) == ["1", "Pedlar's stone", "22", "323", "143", "180"]
  expect tab.attribute(css(".bar span:nth-child(3)"), "style")?.contains("flex-grow: 104;") == true
}

test "a new ledger says what it's for" {
  tab = open_tab("/")
  tab.click("Ledger")
  expect tab.is_visible("Each stone is entered here once you've finished with it.")
}

test "the town's grains are counted apart from the chapel's" {
  var books = with_deals(midway(28, held: [(160, 50, 45)]), accepted: [taddeos_sky()])
  _ = books.deliver(taddeos_sky(), from_first_jar(150))
  tab = open_game(books)
  tab.click("Ledger")
  expect tab.texts(css(".readings div"))[..3]
    == ["In the chapel 165", "In the town 150", "On the shelf 10"]
}
