import test_tabs { css, open_tab }
import ../helpers { stocked }
import ../page_helpers { card_of, open_game, pour, pour_scoops, purse_and_day, sell_blend }
import ../rules/player { played }

with test_tabs

test "a jar that another tab has drawn on isn't sold off for less than was offered" {
  tab = open_game(stocked())
  tab.click("Jar 1: 43 grains, depth 67, purity 72")

  other = open_tab("/")
  other.click(card_of(:shepherd_robe))
  pour(other, 1, 25)
  other.click("Sell for 44 soldi")

  tab.click("Sell for 31 soldi")
  expect purse_and_day(tab)[0] == "82 soldi"
  expect tab.is_visible("Jar 1: 18 grains, depth 67, purity 72")
  expect tab.is_visible("That isn't on offer now.")
}

test "the final fortune stands, though another tab was about to sell off a jar" {
  var books = played(2, sales: 13)
  while player.next_move(books) is not :sell(_, _) {
    player.make(edit books, player.next_move(books))
  }

  :sell(_, scoops) = player.next_move(books) else panic("the last sale is next")
  spare = books.jars.first_where(jar => jar.taken_by(scoops) == 0) else panic("every jar is used")
  tab = open_game(books)
  tab.click(css("[aria-label^='Jar {spare.number}:']"))

  other = open_tab("/")
  other.click("Blending")
  pour_scoops(other, scoops)
  sell_blend(other)
  expect other.is_visible("The chapel is finished")
  final = purse_and_day(other)

  tab.click(css("dialog .primary"))
  expect purse_and_day(tab) == final
}
