import test_tabs { BrowserTab, css }
import ../helpers { washed_thrice }
import ../page_helpers { card_of, open_on_phone, page_top, poured, slider, tap_at }

with test_tabs

// Jar 2 has pushed jar 1 out, so the robe is at 0, 25 and 0.
fn weighed_robe() -> BrowserTab {
  tab = open_on_phone(washed_thrice(), 390, 664)
  tab.tap(card_of(:shepherd_robe))
  for jar in [1, 2] { tap_at(tab, jar, 25) }
  tab
}

// Moves a finger from this share of the way along a slider, by each of these distances in turn.
fn stroke(tab: BrowserTab, jar: Int, share: F64, legs: [(F64, F64)]) {
  box = tab.bounding_box(slider(jar))
  var x = box.width * share, y = box.height / 2.0
  tab.finger_down(slider(jar), x, y)
  for (across, down) in legs {
    x += across
    y += down
    tab.finger_move(slider(jar), x, y)
  }

  tab.finger_up()
}

test "a swipe up from a slider scrolls the page and leaves the blend, but a tap sets it" {
  set_time_limit(120s)

  tab = weighed_robe()
  top = page_top(tab)
  stroke(tab, 1, 0.5, [(0.0, -120.0)])
  expect page_top(tab) < top
  expect poured(tab) == ["0", "25", "0"] and tab.value(slider(1)) == "0"

  tab.reload()
  tab.tap(card_of(:shepherd_robe))
  expect poured(tab) == ["0", "25", "0"]
  tap_at(tab, 1, 25)
  expect poured(tab) == ["25", "0", "0"]
}

test "no swipe that scrolls changes the blend, its sliders or its save" {
  set_time_limit(120s)

  // Straight, slanting, at 45 degrees, and after a wobble sideways.
  legs: List<(F64, F64)> = each(
    [(0.0, -60.0)],
    [(0.0, 60.0)],
    [(-30.0, -60.0)],
    [(-60.0, -60.0)],
    [(10.0, 0.0), (0.0, -60.0)],
  )
  tab = weighed_robe()
  saved = tab.stored(:local, "blend/shepherd_robe")
  for (jar, share) in [(1, 0.5), (2, 0.97), (2, 0.3), (3, 0.03), (3, 0.9)] {
    tab.scroll_by(css("html"), 0.0, 150.0 + page_top(tab))
    top = page_top(tab)
    stroke(tab, jar, share, legs)
    expect page_top(tab) != top
    expect poured(tab) == ["0", "25", "0"]
    expect [1, 2, 3].map(number => tab.value(slider(number))) == poured(tab)
    expect tab.stored(:local, "blend/shepherd_robe") == saved
  }
}

type Way = tap | drag | mouse | keys

test "after a swipe, a tap, a sideways drag, the mouse and the keys each set that slider" {
  set_time_limit(120s)

  tab = weighed_robe()
  stroke(tab, 2, 0.5, [(0.0, -60.0)])
  match each(Way.tap, Way.drag, Way.mouse, Way.keys) {
    :tap => tap_at(tab, 2, 0)
    :drag => stroke(tab, 2, 0.97, [(-100.0, 0.0), (-200.0, 30.0)])
    :mouse => {
      tab.point_at(slider(2), 4.0, 12.0)
      tab.pointer_down()
      tab.pointer_up()
    }
    :keys => tab.press_in(slider(2), "home")
  }

  expect poured(tab) == ["25", "0", "0"]
  tab.reload()
  tab.tap(card_of(:shepherd_robe))
  expect poured(tab) == ["25", "0", "0"]
}

test "the readings follow a finger as it drags" {
  set_time_limit(120s)

  tab = weighed_robe()
  width = tab.bounding_box(slider(3)).width
  tab.finger_down(slider(3), 8.0, 12.0)
  tab.finger_move(slider(3), width - 8.0, 12.0)
  expect poured(tab) == ["0", "0", "25"] and tab.is_visible("It's too gray.")
}

test "two fingers can hold two sliders, and each one's grains are kept when it lifts" {
  set_time_limit(120s)

  tab = open_on_phone(washed_thrice(), 390, 844)
  tab.tap(card_of(:shepherd_robe))
  width = tab.bounding_box(slider(1)).width
  tab.finger_down(slider(1), width - 8.0, 12.0, finger: 1)
  tab.finger_down(slider(2), 8.0 + (width - 16.0) * 0.4, 12.0, finger: 2)
  expect poured(tab) == ["0", "10", "0"]
  tab.finger_up(finger: 1)
  expect poured(tab) == ["25", "0", "0"]
  tab.finger_up(finger: 2)
  expect poured(tab) == ["15", "10", "0"]
}

test "what a finger has set is kept, though a second finger lands on the same slider" {
  set_time_limit(120s)

  tab = weighed_robe()
  width = tab.bounding_box(slider(3)).width
  tab.finger_down(slider(3), width - 8.0, 12.0, finger: 1)
  tab.finger_down(slider(3), width - 48.0, 12.0, finger: 2)
  for finger in [2, 1] { tab.finger_up(finger: finger) }
  expect poured(tab) == ["0", "0", "25"]
  tab.reload()
  tab.tap(card_of(:shepherd_robe))
  expect poured(tab) == ["0", "0", "25"]
}
