import random
import test_tabs { BrowserTab, css, open_tab }
import ../helpers {
  caterinas_robe, jars_of, kneaded, midway, staged, stocked, taddeos_sky, washed_thrice, with_deals,
}
import ../page_helpers {
  card_of, fill_of, open_game, pour, poured, purse_and_day, sell_blend, slider,
}
import ../rules/orders { Order }
import ../rules/pigment { Shade }

with test_tabs

fn judgment(tab: BrowserTab) -> List<Text> { tab.texts(css(".readings dd, .advice")) }

test "a blend is weighed out, sold, and painted on the wall" {
  tab = open_game(stocked())
  tab.click("Blending")
  pour(tab, 3, 29)
  expect judgment(tab) == ["29", "54.0 ✓", "47.0 ✓", "It's 21 grains short."]
  expect tab.is_disabled("Sell for 40 soldi")

  // The depth is (29 × 54 + 21 × 45) / 50 = 50.22, and the purity (29 × 47 + 21 × 33) / 50 = 41.12.
  pour(tab, 4, 21)
  expect judgment(tab) == ["50 ✓", "50.2 ✓", "41.1 ✓", "Fra Bartolo will take it."]
  expect tab.attribute(css(".marker"), "transform") == "translate(180.72 147.25)"
  expect tab.count(css(".thread")) == 2
  expect tab.has_text(css("figcaption"), "tips 2 soldi for each extra 15 points of purity,")
  blue = fill_of(Shade { depth: 502, purity: 411 })
  expect tab.attribute(css(".preview .sky"), "fill") == blue
  expect tab.count(css(".wall .painted")) == 0

  tab.click("Sell for 40 soldi")
  tab.click("Take the money")
  expect purse_and_day(tab) == ["78 soldi", "Day 8"]
  expect tab.attribute(css(".wall .painted"), "fill") == blue
  expect tab.texts(css(".taken")) == ["0 of 43", "0 of 36", "0 of 14"]
  expect tab.texts(css(".letter")) == ["B", "C", "D"]
}

test "the painter says what's wrong, and tips for what he can see" {
  tab = open_game(stocked())
  tab.click(card_of(:shepherd_robe))
  pour(tab, 4, 21)
  pour(tab, 5, 5)
  expect poured(tab) == ["0", "0", "0", "20", "5"]
  expect tab.value(slider(4)) == "20"
  expect judgment(tab) == ["25 ✓", "42.8", "29.8", "It's too pale. It's too gray."]
  expect tab.is_disabled("Sell for 40 soldi")

  pour(tab, 1, 25)
  expect judgment(tab)
    == ["25 ✓", "67.0 ✓", "72.0 ✓", "Fra Bartolo can see that it's 2 steps better."]
  tab.click("Sell for 44 soldi")
  expect purse_and_day(tab)[0] == "82 soldi"
}

test "the room says what the painter tips for just once, in a large window or a small one" {
  (width, height) = each((1280, 800), (390, 664))
  tab = open_game(washed_thrice())
  tab.resize(width, height)
  tab.click(card_of(:shepherd_robe))
  tips =
    "Fra Bartolo tips 2 soldi for each extra 15 points of purity or of depth, and can't see less."
  expect tab.screen().lines().count(line => line.contains(tips)) == 1
}

test "a blend that's left half made takes nothing from the jars" {
  tab = open_game(stocked())
  tab.click("Blending")
  pour(tab, 1, 43)
  expect judgment(tab) == ["43", "67.0", "72.0 ✓", "It's 7 grains short. It's too deep."]
  tab.click(card_of(:noah_sky))
  expect judgment(tab) == ["0", "–", "–", "It's 60 grains short."]
  expect tab.texts(css(".taken"))[0] == "0 of 43"
}

test "a jar that another tab sells off leaves the blend" {
  tab = open_game(stocked())
  tab.click("Blending")
  pour(tab, 3, 29)
  pour(tab, 4, 21)
  other = open_tab("/")
  other.click("Jar 4: 21 grains, depth 45, purity 33")
  other.click("Sell for 4 soldi")
  expect judgment(tab) == ["29", "54.0 ✓", "47.0 ✓", "It's 21 grains short."]
}

// The depth is (36 × 61 + 4 × 67 + 10 × 54) / 50 = 60.08.
test "a sky that's a hair too deep doesn't read as if it were in range" {
  tab = open_game(stocked())
  tab.click("Blending")
  for (jar, grains) in [(2, 36), (1, 4), (3, 10)] { pour(tab, jar, grains) }
  expect judgment(tab) == ["50 ✓", "over 60", "58.3 ✓", "It's too deep."]
}

test "a half-made blend is still there after a trip to the workshop for another jar" {
  tab = open_game(kneaded())
  tab.click("Wash the dough")
  tab.click("Blending")
  pour(tab, 1, 20)
  for step in ["Workshop", "Wash the dough", "Blending"] { tab.click(step) }
  expect tab.texts(css(".taken")) == ["20 of 43", "0 of 36"]
}

fn open_blend(tab: BrowserTab, order: Order) -> List<Text> {
  tab.click(card_of(order))
  poured(tab)
}

test "each order's blend stays as it was left, wherever the player wanders" {
  set_time_limit(120s)

  var rng = random.new(each(0..4))
  var tab = open_game(stocked())
  orders = stocked().open_orders()
  var left = orders.map(order => open_blend(tab, order))
  for _ in 0..8 {
    at = rng.below(orders.size)
    tab.click(card_of(orders[at]))
    pour(tab, rng.between(1, 5), rng.between(1, 14))
    left[at] = poured(tab)

    match rng.below(4) {
      0 => tab.reload()
      1 => {
        tab.close()
        tab = open_tab("/")
      }
      else => tab.click(["Workshop", "Outfitter", "Chapel"][rng.below(3)])
    }

    expect orders.map(order => open_blend(tab, order)) == left
  }
}

test "a blend that was set aside takes only what another sale has left" {
  tab = open_game(stocked())
  tab.click(card_of(:shepherd_sky))
  pour(tab, 1, 30)
  pour(tab, 4, 20)
  tab.click(card_of(:shepherd_robe))
  pour(tab, 1, 25)
  for step in ["Sell for 44 soldi", "Take the money"] { tab.click(step) }
  expect open_blend(tab, :shepherd_sky) == ["18", "0", "0", "20", "0"]
  expect tab.is_visible("It's 12 grains short.")
}

// Jar 2 pushes jar 1 out, so the robe is left at 0, 25 and 0.
fn set_robe_aside() -> BrowserTab {
  tab = open_game(washed_thrice())
  tab.click(card_of(:shepherd_robe))
  for jar in [1, 2] { pour(tab, jar, 25) }
  tab
}

fn sell_sky(tab: BrowserTab, second: Int, third: Int) {
  tab.click(card_of(:shepherd_sky))
  pour(tab, 3, third)
  pour(tab, 2, second)
  sell_blend(tab)
}

test "a blend whose only jar has gone is empty, in every tab and after a reload" {
  set_time_limit(120s)

  tab = set_robe_aside()
  if each(true, false) {
    sell_sky(tab, 36, 14)
  } else {
    for step in ["Workshop", "Jar 2: 36 grains, depth 61, purity 60", "Sell for 19 soldi"] {
      tab.click(step)
    }
  }

  for either in [tab, open_tab("/"), tab] {
    expect open_blend(either, :shepherd_robe) == ["0", "0"]
    expect either.is_visible("It's 25 grains short.") and either.is_disabled("Sell for 40 soldi")
    either.reload()
  }
}

test "a blend keeps what's left of its jar, and no slider brings in another to make up the loss" {
  tab = set_robe_aside()
  sell_sky(tab, 21, 29)
  expect open_blend(tab, :shepherd_robe) == ["0", "15"]
  expect tab.is_visible("It's 10 grains short.")
  pour(tab, 2, 14)
  expect poured(tab) == ["0", "14"]
}

test "easing off a slider brings back what it has just pushed out, even after a reload" {
  tab = set_robe_aside()
  if each(false, true) {
    tab.reload()
    tab.click(card_of(:shepherd_robe))
  }

  pour(tab, 2, 10)
  expect poured(tab) == ["15", "10", "0"]
}

// The game wrote this for that robe, when a blend could still refill itself. Don't regenerate it.
const old_robe_blend =
  `{"game_id":1,"recipe":{"wishes":[{"jar":2,"grains":25},{"jar":1,"grains":25}]}}`

test "a blend that an earlier version saved loads as it was left, and doesn't refill either" {
  tab = open_game(washed_thrice())
  tab.store(:local, "blend/shepherd_robe", old_robe_blend)
  expect open_blend(tab, :shepherd_robe) == ["0", "25", "0"]
  sell_sky(tab, 21, 29)
  expect open_blend(tab, :shepherd_robe) == ["0", "15"]
}

test "a new game's jars aren't drawn on by the last game's blends" {
  tab = open_game(stocked())
  tab.click("Blending")
  pour(tab, 1, 20)
  for step in ["Chapel", "New game", "Start again"] { tab.click(step) }
  tab.click(css(".stone:first-child button"))
  for step in ["Turn the pestle", "Stop and knead", "Wash the dough"] { tab.click(step) }
  expect open_blend(tab, :shepherd_sky) == ["0"]
}

test "two tabs weigh out the same blend" {
  tabs = [open_game(stocked()), open_tab("/")]
  for tab in tabs { tab.click("Blending") }
  pour(tabs[0], 3, 29)
  pour(tabs[1], 4, 21)
  for tab in tabs { expect poured(tab) == ["0", "0", "29", "21", "0"] }
}

test "a blend can be made and sold though the last one is damaged, or this one can't be saved" {
  tab = open_game(stocked())
  if each(true, false) {
    tab.store(:local, "blend/shepherd_sky", "lapis")
  } else {
    tab.set_storage_full(true)
  }

  tab.click("Blending")
  pour(tab, 3, 29)
  pour(tab, 4, 21)
  tab.click("Sell for 40 soldi")
  expect purse_and_day(tab) == ["78 soldi", "Day 8"]
}

test "a commission is blended, kept over a reload, and delivered once" {
  tab = open_game(with_deals(midway(28), accepted: [taddeos_sky()]))
  tab.click(css(".order.town"))
  pour(tab, 1, 90)
  pour(tab, 2, 60)
  tab.reload()
  expect open_blend(tab, :jonah_sky) == ["0", "0"]
  other = open_tab("/")
  for either in [tab, other] { either.click(css(".order.town")) }
  expect judgment(tab)
    == ["150 ✓", "50.0 ✓", "51.2 ✓", "Master Taddeo can see that it's 1 step better."]
  expect tab.has_text(
    css("figcaption"),
    "tips 7 soldi for each extra 6 points of purity, for 4 steps at most,",
  )

  tab.click("Deliver for 102 soldi")
  expect tab.is_visible("Master Taddeo pays the remaining 95 soldi, and a tip of 7.")
  expect tab.attribute(css("dialog [data-work] .sky"), "fill")
    == fill_of(Shade { depth: 500, purity: 512 })
  tab.click("Take the money")
  for either in [tab, other] {
    expect purse_and_day(either) == ["402 soldi", "Day 28"]
    expect either.texts(css(".letter")) == ["E", "F", "G"]
    expect not either.is_visible("Deliver for 102 soldi")
  }
}

test "a commission's blend keeps one jar when the other goes to the apothecary" {
  tab = open_game(with_deals(midway(20), accepted: [taddeos_sky()]))
  tab.click(css(".order.town"))
  pour(tab, 1, 90)
  pour(tab, 2, 60)
  for step in ["Workshop", "Jar 2: 60 grains, depth 41, purity 38", "Sell for 14 soldi"] {
    tab.click(step)
  }

  tab.click(css(".order.town"))
  expect tab.texts(css(".taken")) == ["90 of 90"]
  expect tab.is_visible("It's 60 grains short.") and tab.is_disabled("Deliver for 95 soldi")
}

test "the town's painters see every step, but pay for four" {
  tab = open_game(with_deals(midway(20, held: [(150, 50, 99), (100, 66, 54)]), accepted: [
    taddeos_sky(), caterinas_robe(),
  ]))
  tab.click(css(".order", showing: "inn's sign"))
  pour(tab, 1, 150)
  expect tab.is_visible("Master Taddeo can see that it's 9 steps better.")
  for step in ["Deliver for 123 soldi", "Take the money", css(".order.town")] { tab.click(step) }
  pour(tab, 2, 100)
  expect tab.is_visible("Suor Caterina can see that it's 5 steps better.")
  tab.click("Deliver for 94 soldi")
  expect purse_and_day(tab) == ["517 soldi", "Day 20"]
}

test "the last order's frame is enlarged, and the ring is checked just when it's inside" {
  jars = jars_of([(90, 91, 93), each((1, 90, 93), (1, 91, 92))])
  tab = open_game(staged(:madonna_robe, jars))
  tab.click("Blending")
  pour(tab, 1, 89)
  expect tab.count(css(".marker.inside")) == 1
  pour(tab, 2, 1)
  expect tab.count(css(".marker.inside")) == 0

  (frame, ring) = (tab.bounding_box(css(".frame")), tab.bounding_box(css(".marker circle")))
  expect min(frame.width, frame.height) > 4.0 * ring.width
  expect tab.count(css(".frame text, .frame ~ .dot")) == 0
}
