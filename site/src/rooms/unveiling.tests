import test_tabs { css }
import ../helpers { stocked, washed_thrice }
import ../page_helpers { card_of, fill_of, open_game, pour, purse_and_day }
import ../rules/pigment { shade }

test "a sale is unveiled, and is paid for once however the dialog is left" with test_tabs {
  tab = open_game(stocked())
  tab.click(card_of(:shepherd_robe))
  pour(tab, 1, 25)
  tab.click("Sell for 44 soldi")
  expect tab.is_visible("Fra Bartolo pays 40 soldi, and a tip of 4.")
  expect tab.attribute(css("dialog .robe"), "fill") == fill_of(shade(67, 72))

  match each(0..3) {
    0 => tab.click("Take the money")
    1 => tab.press("escape")
    else => tab.reload()
  }

  expect tab.count(css("dialog")) == 0 and purse_and_day(tab)[0] == "82 soldi"
}

test "the painter's thanks are warmer when there's a tip" with test_tabs {
  (jar, thanks, receipt) = each(
    (2, "“Is it blue? It's blue. Bless you.”", "Fra Bartolo pays 40 soldi."),
    (
      1,
      "“Why, even I can see that this one is special!”",
      "Fra Bartolo pays 40 soldi, and a tip of 4.",
    ),
  )
  (width, height) = each((1280, 800), (390, 664))
  tab = open_game(washed_thrice())
  tab.resize(width, height)
  tab.click(card_of(:shepherd_robe))
  pour(tab, jar, 25)
  tab.click(css(".counter button"))
  expect tab.texts(css("dialog p")) == [thanks, receipt]
}
