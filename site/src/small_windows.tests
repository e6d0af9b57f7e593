// That every room can be seen and played in a small window, by finger or by keys.
import test_tabs { BrowserTab, css, open_tab, wait }
import ./helpers {
  caterinas_robe, crowded, free_stone, fully_stocked, jars_of, nearly_finished, staged, taddeos_sky,
  washed_thrice, with_deals,
}
import ./page_helpers {
  card_of, knob_width, open_game, open_on_phone, page_top, pour, poured, purse_and_day,
  put_offers_aside, slider, tap_at,
}
import ./rules/commissions { Commission }
import ./rules/judging { Terms }
import ./rules/orders { Order }
import ./rules/pigment { Percent }
import ./rules/player { played }
import ./rules/shop { Shop }
import ./rules/tools { Tool }

with test_tabs

// A test can't set the size of the browser's text. The page is laid out in rems, so text that's
// `zoom` times as large is tried as a window that's that much smaller.
data Screen { width: Int, height: Int, zoom: F64 = 1.0 }

const small_screens = [
  Screen { width: 360, height: 340 },
  Screen { width: 390, height: 380 },
  Screen { width: 412, height: 390 },
  Screen { width: 320, height: 256 },
  Screen { width: 240, height: 426, zoom: 1.5 },  // 360 × 640, with 24 px text
  Screen { width: 260, height: 562, zoom: 1.5 },  // 390 × 844, with 24 px text
]

// Stet drops a press that comes at once after another in the same place, as half of a double one.
fn press(tab: BrowserTab, target: Str) {
  wait(1s)
  tab.tap(target)
}

test "every room fits a phone" {
  set_time_limit(120s)

  tab = open_game(played(2, sales: 9))
  put_offers_aside(tab)
  tab.resize(360, 740)
  for room in ["Workshop", "Blending", "Outfitter", "Ledger", "Chapel"] {
    tab.click(room)
    expect not tab.overflows_horizontally(css("html"))
  }
}

test "on a phone, the fine is beside the day and in view, in every room" {
  set_time_limit(120s)

  tab = open_game(nearly_finished(1080, purse: 12_000))
  tab.resize(320, 640)
  for room in ["Workshop", "Blending", "Outfitter", "Ledger", "Chapel"] {
    tab.click(room)
    expect tab.texts(css(".fine > *")) == ["Fine so far", "50,000 soldi"]
    (day, fine) = (tab.bounding_box(css(".day")), tab.bounding_box(css(".fine dd")))
    expect fine.y == day.y and fine.height == day.height and fine.y > 0.0
    expect day.x + day.width < fine.x and fine.x + fine.width < 320.0
  }
}

test "on a phone all five tabs can be read, and a fine and a forfeit fit together" {
  set_time_limit(120s)

  width = each(360, 320)
  tab = open_game(with_deals(crowded(day: 139), accepted: [
    taddeos_sky(),
    caterinas_robe(offered_on: 135),
  ]))
  tab.resize(width, 740)
  for room in ["Workshop", "Blending", "Outfitter", "Ledger", "Chapel"] {
    tab.click(room)
    expect not tab.overflows_horizontally(css("html, [role=tablist], [role=tab]"))
  }

  expect purse_and_day(tab) == ["2,000 soldi", "94 soldi", "Day 139", "2,950 soldi"]
  expect tab.bounding_box(css(".owed dd")).y == tab.bounding_box(css(".purse")).y
  boxes = tab.bounding_boxes(css("[role=tab]"))
  expect boxes.size == 5
    and boxes.all(box => box.y == boxes[0].y and box.x + box.width <= F64(width))
}

test "in a small window, no room has to be scrolled sideways" {
  set_time_limit(120s)

  screen = small_screens[each(0..small_screens.size)]
  var books = with_deals(crowded(), accepted: [taddeos_sky()])
  for tool in [Tool.galley, Tool.caravan] { books.buy_tool(tool) }
  tab = open_on_phone(books, screen.width, screen.height)
  for room in ["Blending", "Outfitter", "Ledger", "Chapel", "Workshop"] {
    tab.tap(room)
    expect not tab.overflows_horizontally(css("html, .shelf"))
  }

  for step in [css(".stone:last-child button"), "Turn the pestle", "Stop and knead"] {
    press(tab, step)
    expect not tab.overflows_horizontally(css("html"))
  }
}

test "each control that Tab reaches on the way to a sale can be seen, in any shape of window" {
  set_time_limit(120s)

  (width, height) = each((1366, 650), (720, 600), (740, 360), (320, 640))
  tab = open_game(fully_stocked())
  tab.resize(width, height)
  for room in ["Workshop", "Blending"] {
    tab.click(room)

    // A blend with three faults makes the counter as tall as it gets.
    if room == "Blending" { pour(tab, 10, 1) }
    tab.press_in(room, "tab")
    for _ in 0..tab.count(css("main :is(button, input):enabled:not([role=tab])")) {
      tab.press("tab")
      focused = tab.bounding_box(css(":focus"))
      expect 0.0 < focused.y + focused.height / 2.0 < F64(height)
      other_footers = css("footer:not(:focus-within)")
      expect tab.count(other_footers) == 0 or not focused.overlaps(tab.bounding_box(other_footers))
    }
  }
}

test "the tenth jar's slider isn't left under the counter when Tab reaches it" {
  tab = open_game(fully_stocked())
  tab.click("Blending")
  tab.press_in(slider(9), "tab")
  expect tab.is_focused(slider(10))
  expect not tab.bounding_box(slider(10)).overlaps(tab.bounding_box(css(".counter")))
}

test "the ring, the frame and the slider in use can all be seen, for each of ten jars" {
  set_time_limit(120s)

  (width, height) = each((360, 740), (320, 640), (740, 360), (1366, 650))
  tab = open_game(crowded())
  tab.resize(width, height)
  tab.click("Blending")
  tab.focus(slider(1))
  for jar in 1..=10 {
    expect tab.is_focused(slider(jar))
    tab.press("end")
    [in_use, chart, frame, ring, counter] = tab.bounding_boxes(
      css(":focus, .chart, .frame, .marker, .counter")
    )[..] else panic("one of them is hidden")
    for seen in [in_use, frame, ring] {
      expect 0.0 <= seen.y and seen.y + seen.height <= F64(height)
      expect not seen.overlaps(counter)
    }

    expect not in_use.overlaps(chart)
    tab.press("tab")
  }
}

test "in a small window, a finger can set every amount of a jar, and sell it" {
  set_time_limit(120s)

  screen = small_screens[each(0..small_screens.size)]
  tab = open_on_phone(washed_thrice(), screen.width, screen.height)
  tab.tap(card_of(:shepherd_robe))
  expect tab.bounding_box(slider(2)).width >= 100.0
  for grains in 0..=25 {
    tap_at(tab, 2, grains)
    expect poured(tab) == ["0", "{grains}", "0"]
  }

  tab.tap("Sell for 40 soldi")
  expect purse_and_day(tab)[0] == "78 soldi"
}

test "in a small window, a finger can reach and move the tenth slider" {
  set_time_limit(120s)

  screen = small_screens[each(0..small_screens.size)]
  tab = open_on_phone(crowded(), screen.width, screen.height)
  tab.tap("Blending")
  tap_at(tab, 10, 9)
  expect poured(tab)[9] == "9"
}

// The first washing of the largest and richest stone.
const fullest_jar = 162

fn largest_commission() -> Commission {
  Commission { ..taddeos_sky(), terms: Terms { ..taddeos_sky().terms, grains: 200 } }
}

fn expect_no_sideways_scrolling(tab: BrowserTab) {
  expect not tab.overflows_horizontally(css("html, .stage, .ingredient, .counter, dialog"))
}

test "in a window of any shape, each grain has its own pixel, and nothing is out of reach" {
  set_time_limit(120s)

  width = each(240, 260, 320, 412, 480, 544, 545, 640, 704, 705, 880, 1056, 1057, 1280)
  zoom = if width < 320 { 1.5 } else { 1.0 }
  jars = jars_of(List.filled(10, (Size(fullest_jar), Percent(20), Percent(20))))
  books = with_deals(staged(:vault_sky, jars, day: 20), unanswered: [largest_commission()])
  tab = open_on_phone(books, width, 900)
  tab.tap("Try blends first")
  for height in [256, 319, 320, 426, 479, 480, 576, 577, 900] {
    if zoom > 1.0 and height < 426 { continue }
    tab.resize(width, height)
    for box in tab.bounding_boxes(css(".ingredient input")) {
      expect box.width >= 100.0 and (box.width - knob_width) * zoom >= F64(fullest_jar)
    }

    // A blend with three faults makes the counter as tall as it gets.
    for (jar, grains) in [(1, height % 50), (10, 100 + height % 50)] {
      tap_at(tab, jar, grains)
      expect poured(tab)[jar - 1] == "{grains}"
    }

    for target in [css(".readings"), css(".advice"), css(".counter button"), "Accept"] {
      tab.hover(target)
    }

    expect_no_sideways_scrolling(tab)
  }
}

fn sell_by_finger(tab: BrowserTab, jar: Int, grains: Int) {
  tap_at(tab, jar, grains)
  expect_no_sideways_scrolling(tab)
  press(tab, css(".counter button"))
}

test "in a small window, a finger alone can fill every order, and answer every question" {
  set_time_limit(120s)

  screen = small_screens[each(0..small_screens.size)]

  // Each sky has a jar of its own. The next jar is for all the robes, and the last for the town.
  skies = Order.all.filter(order => order.part == :sky)
  held = skies.map(sky => (sky.grains, sky.depth, sky.purity)) + [(345, 91, 93), (200, 50, 45)]
  books = staged(:shepherd_sky, jars_of(held))
  tab = open_on_phone(books, screen.width, screen.height)
  for order in Order.all {
    press(tab, card_of(order))
    sell_by_finger(tab, (skies.find(order) else skies.size) + 1, order.grains)
    if order == :madonna_robe { press(tab, "Break my word") }
    expect_no_sideways_scrolling(tab)
    press(tab, "Take the money")
    if tab.is_visible("Try blends first") {
      expect_no_sideways_scrolling(tab)
      press(tab, if order == :vault_sky { "Accept" } else { "Decline" })
    }
  }

  expect tab.is_visible("The chapel is finished")
}

test "in a small window, a finger alone can accept and deliver the largest commission" {
  set_time_limit(120s)

  screen = small_screens[each(0..small_screens.size)]
  jars = jars_of([(fullest_jar, 50, 45), (fullest_jar, 50, 45)])
  books = with_deals(staged(:vault_sky, jars, day: 20), unanswered: [largest_commission()])
  tab = open_on_phone(books, screen.width, screen.height)
  for step in ["Try blends first", "Accept"] { press(tab, step) }
  tap_at(tab, 1, 137)
  sell_by_finger(tab, 2, 63)
  press(tab, "Take the money")
  expect tab.texts(css(".taken")) == ["0 of 25", "0 of 99"]
}

fn is_in_window(tab: BrowserTab, target: Str, height: Int) -> Bool {
  // A page scrolls by whole pixels.
  tab.bounding_boxes(target).all(box => box.y > -1.0 and box.y + box.height < F64(height + 1))
}

test "in a small window, the bench's warning is in view with Sell, and hides no slider" {
  set_time_limit(120s)

  screen = small_screens[each(0..small_screens.size)]
  var books = crowded()
  books.buy_stone(books.stall()[free_stone])
  tab = open_on_phone(books, screen.width, screen.height)
  tab.tap("Blending")
  tab.press_in(slider(9), "tab")
  expect not tab.bounding_box(slider(10)).overlaps(tab.bounding_box(css(".counter")))
  tap_at(tab, 1, 60)
  tap_at(tab, 2, 30)
  tab.hover(css(".counter button:enabled"))
  expect is_in_window(tab, css(".bench-warning"), screen.height)
}

// Only the Madonna's robe is left, and it takes the last two of ten jars.
fn best_jars_last(day: Size = 80) -> Shop {
  poor = List.filled(8, (Size(20), Percent(30), Percent(20)))
  staged(:madonna_robe, jars_of(poor + [(55, 90, 95), (60, 94, 96)]), day: day)
}

fn scroll_down_and_blend(tab: BrowserTab) {
  tab.tap("Blending")
  tap_at(tab, 9, 55)
  tap_at(tab, 10, 60)
  expect poured(tab)[8..] == ["30", "60"] and page_top(tab) < 0.0
}

test "the ending opens in view, after a last sale from the tenth jar" {
  set_time_limit(120s)

  (width, height) = each((390, 664), (390, 844), (1366, 650))
  tab = open_on_phone(best_jars_last(), width, height)
  scroll_down_and_blend(tab)
  for step in [css(".counter button"), "Take the money"] { press(tab, step) }
  expect tab.texts(css(".stage header > *")) == [
    "The chapel is finished",
    "You retire with 3,090 soldi, as the seller of the best blue in Italy.",
    "It came too late for the prior's reward, but he says that it was worth the wait.",
    "As the shop closed, the apothecary bought 9 jars, holding 185 grains, for 40 soldi.",
  ]
  expect is_in_window(tab, css(".stage header > *"), height)
}

type Arrival = by_tap | by_escape | by_reload | from_another_tab | by_way_of_the_ledger

test "however the ending is reached, its heading is in view, with as much of the rest as fits" {
  set_time_limit(120s)

  (width, height) = each((320, 256), (240, 426), (740, 360), (390, 664))
  arrival = Arrival.all[each(0..Arrival.all.size)]

  // A fine and a forfeit make the ending as long as it gets.
  books = with_deals(best_jars_last(day: 139), accepted: [taddeos_sky(offered_on: 135)])
  tab = open_on_phone(books, width, height)
  scroll_down_and_blend(tab)
  if arrival == :by_way_of_the_ledger { tab.tap("Ledger") }
  tab.scroll_by(css("html"), 0.0, 5000.0)

  seller = if arrival is :by_tap | :by_escape | :by_reload { tab } else { open_tab("/") }
  if seller != tab { seller.tap("Blending") }
  for step in [css(".counter button"), "Break my word"] { press(seller, step) }
  match arrival {
    :by_escape => tab.press("escape")
    :by_reload => tab.reload()
    else => press(seller, "Take the money")
  }

  if arrival == :by_way_of_the_ledger { tab.tap("Chapel") }

  ending = tab.bounding_box(css(".stage header"))
  expect is_in_window(tab, css(".stage header h2"), height)
  expect is_in_window(tab, css(".stage header"), height) or ending.y < 1.0
}
