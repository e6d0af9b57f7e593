import json
import test_tabs { BrowserTab, css, open_tab }
import ./art/color { color_of }
import ./rules/pigment { Shade }
import ./rules/shop { Shop }

// Opens the page with this game saved.
pub fn open_game(saved: Shop) -> BrowserTab {
  tab = open_tab("/")
  tab.store(:local, "shop", json.encode(saved))
  tab.reload()
  tab
}

// Markup writes a color with its alpha channel.
pub fn fill_of(shade: Shade) -> Text { "{color_of(shade)}ff" }

pub fn purse_and_day(tab: BrowserTab) -> List<Text> { tab.texts(css(".masthead dd")) }
