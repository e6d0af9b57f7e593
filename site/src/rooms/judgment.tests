import test_tabs { BrowserTab, css }
import ../helpers { jars_of, open_game, staged }
import ../rules/pigment { Percent }

with test_tabs

fn open_order(order: Order, held: [(Size, Percent, Percent)]) -> BrowserTab {
  tab = open_game(staged(order, jars_of(held)))
  tab.click("Blending")
  tab
}

// The sky for The Flight into Egypt is 90 grains, of depth 46 to 54 and purity 64.
test "a sky is out of reach if every blend that's pure enough is too deep" {
  tab = open_order(:flight_sky, [(90, 80, 90), (90, 40, 40)])
  expect tab.count(css(".stuck")) == 1
}
