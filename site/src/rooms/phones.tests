// Blending by finger, in small windows.
import test_tabs { BrowserTab, css }
import ../helpers { crowded, open_on_phone, purse_and_day, washed_thrice }

with test_tabs

// A test can't set the size of the browser's text. The page is laid out in rems, so text that's
// `zoom` times as large is tried as a window that's that much smaller.
data Screen { width: Int, height: Int, zoom: F64 = 1.0 }

const small_screens = [
  Screen { width: 360, height: 340 },
  Screen { width: 390, height: 380 },
  Screen { width: 412, height: 390 },
  Screen { width: 320, height: 256 },
  Screen { width: 240, height: 426, zoom: 1.5 },  // 360 × 640, with 24 px text
  Screen { width: 260, height: 562, zoom: 1.5 },  // 390 × 844, with 24 px text
]

const knob_width = 16.0

fn slider(jar: Int) -> Text { "Grains from jar {jar}" }

// Taps the place on a slider that stands for this many grains. It fails if that place is covered.
fn tap_at(tab: BrowserTab, jar: Int, grains: Int) {
  most = tab.attribute(slider(jar), "max")?.to_int() else panic("a slider has an end")
  box = tab.bounding_box(slider(jar))
  along = knob_width / 2.0 + (box.width - knob_width) * F64(grains) / F64(most)
  tab.finger_down(slider(jar), along, box.height / 2.0)
  tab.finger_up()
}

fn blend(tab: BrowserTab) -> List<Text> { tab.texts(css(".taken b")) }

fn open_robe(tab: BrowserTab) {
  tab.tap(css(".order", showing: "Robe for The Good Shepherd"))
}

test "in a small window, a finger can set every amount of a jar, and sell it" {
  set_time_limit(120s)

  screen = small_screens[each(0..small_screens.size)]
  tab = open_on_phone(washed_thrice(), screen.width, screen.height)
  open_robe(tab)
  expect tab.bounding_box(slider(2)).width >= 100.0
  for grains in 0..=25 {
    tap_at(tab, 2, grains)
    expect blend(tab) == ["0", "{grains}", "0"]
  }

  tab.tap("Sell for 40 soldi")
  expect purse_and_day(tab)[0] == "78 soldi"
}

test "in a small window, a finger can reach and move the tenth slider" {
  set_time_limit(120s)

  screen = small_screens[each(0..small_screens.size)]
  tab = open_on_phone(crowded(), screen.width, screen.height)
  tab.tap("Blending")
  tap_at(tab, 10, 9)
  expect blend(tab)[9] == "9"
}
