import json
import test_tabs { BrowserTab, css, open_tab }
import ./art/color { color_of }
import ./rules/pigment { Shade }
import ./rules/shop { Shop }

// Opens the page with this game saved.
pub fn open_game(saved: Shop) -> BrowserTab {
  tab = open_tab("/")
  tab.store(:local, "shop", json.encode(saved))
  tab.reload()
  tab
}

// Markup writes a color with its alpha channel.
pub fn fill_of(shade: Shade) -> Text { "{color_of(shade)}ff" }

pub fn purse_and_day(tab: BrowserTab) -> List<Text> { tab.texts(css(".masthead dd")) }

// On day 3, with 38 soldi, a stone of 323 grains is ready to wash.
pub fn kneaded() -> Shop {
  var begun = Shop(1)
  begun.buy_stone(begun.stall()[1])
  for _ in 0..5 { begun.grind() }
  begun.knead()
  begun
}

// On day 8, that stone has given five jars. Their grains, depths and purities are (43, 67, 72),
// (36, 61, 60), (29, 54, 47), (21, 45, 33) and (14, 34, 17).
pub fn stocked() -> Shop {
  var begun = kneaded()
  for _ in 0..5 { begun.wash() }
  begun.clear_bench()
  begun
}

// A second stone has filled the shelf, with jars 6 to 10.
pub fn fully_stocked() -> Shop {
  var begun = stocked()
  begun.buy_stone(begun.stall()[3])
  begun.grind()
  begun.knead()
  for _ in 0..5 { begun.wash() }
  begun.clear_bench()
  begun
}
