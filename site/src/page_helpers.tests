// What the tests do to the page, and read from it, in more than one file.
import json
import test_tabs { BrowserTab, css, open_blank_tab, open_tab }
import ./art/color { color_of }
import ./rules/orders { Order }
import ./rules/pigment { Shade }
import ./rules/shelf { Scoop }
import ./rules/shop { Shop }
import ./words

// Opens the page with this text as its save.
pub fn open_save(text: Str) -> BrowserTab {
  tab = open_tab("/")
  tab.store(:local, "shop", text)
  tab.reload()
  tab
}

pub fn open_game(saved: Shop) -> BrowserTab { open_save(json.encode(saved)) }

// The same, on a touch screen of this size.
pub fn open_on_phone(saved: Shop, width: Int, height: Int) -> BrowserTab {
  tab = open_blank_tab()
  tab.add_touch_screen()
  tab.resize(width, height)
  tab.store(:local, "shop", json.encode(saved))
  tab.visit("/")
  tab
}

pub fn put_offers_aside(tab: BrowserTab) {
  while tab.is_visible("Try blends first") { tab.press("escape") }
}

// Markup writes a color with its alpha channel.
pub fn fill_of(shade: Shade) -> Text { "{color_of(shade)}ff" }

pub fn purse_and_day(tab: BrowserTab) -> List<Text> { tab.texts(css(".masthead dd")) }

pub fn card_of(order: Order) -> Text { css(".order", showing: words.title(:chapel(order))) }

pub fn slider(jar: Int) -> Text { "Grains from jar {jar}" }

pub fn pour(tab: BrowserTab, jar: Int, grains: Int) { tab.type(slider(jar), "{grains}") }

pub fn pour_scoops(tab: BrowserTab, scoops: [Scoop]) {
  for scoop in scoops { pour(tab, scoop.jar, scoop.grains) }
}

// The grains that the blend shows for each jar.
pub fn poured(tab: BrowserTab) -> List<Text> { tab.texts(css(".taken b")) }

// Sells the blend as it stands, and closes its unveiling.
pub fn sell_blend(tab: BrowserTab) {
  for step in [css(".counter button"), "Take the money"] { tab.click(step) }
}

// It's for a game in which no other order is left, and takes all 90 grains from jar 1.
pub fn weigh_out_madonnas_robe(tab: BrowserTab) {
  tab.click("Blending")
  pour(tab, 1, 90)
}

pub fn finish_chapel(tab: BrowserTab) {
  weigh_out_madonnas_robe(tab)
  for step in ["Sell for 1,000 soldi", "Take the money"] { tab.click(step) }
}

pub fn ending(tab: BrowserTab) -> List<Text> { tab.texts(css(".fortune, .stage header p")) }

pub const unfined =
  "It came too late for the prior's reward, but he says that it was worth the wait."

pub const knob_width = 16.0

// Taps the place on a slider that stands for this many grains. It fails if that place is covered.
pub fn tap_at(tab: BrowserTab, jar: Int, grains: Int) {
  most = tab.attribute(slider(jar), "max")?.to_int() else panic("a slider has an end")
  box = tab.bounding_box(slider(jar))
  along = knob_width / 2.0 + (box.width - knob_width) * F64(grains) / F64(most)
  tab.finger_down(slider(jar), along, box.height / 2.0)
  tab.finger_up()
}

// Where the page's top is, which is above the window once it has scrolled.
pub fn page_top(tab: BrowserTab) -> F64 { tab.bounding_box(css("html")).y }
