import random
import test_tabs { BrowserTab, css, open_tab }
import ../helpers {
  caterinas_robe, free_stone, jars_of, kneaded, midway, nearly_finished, overstocked, staged,
  stocked, taddeos_sky, washed_thrice, with_deals, work_stone,
}
import ../page_helpers {
  card_of, fill_of, finish_chapel, open_game, pour, poured, purse_and_day, put_offers_aside,
  sell_blend, slider,
}
import ../rules/orders { Order }
import ../rules/pigment { Shade }
import ../rules/shop { Shop }

with test_tabs

fn judgment(tab: BrowserTab) -> List<Text> { tab.texts(css(".readings dd, .advice")) }

test "a blend is weighed out, sold, and painted on the wall" {
  tab = open_game(stocked())
  tab.click("Blending")
  pour(tab, 3, 29)
  expect judgment(tab) == ["29", "54.0 ✓", "47.0 ✓", "It's 21 grains short."]
  expect tab.is_disabled("Sell for 40 soldi")

  // The depth is (29 × 54 + 21 × 45) / 50 = 50.22, and the purity (29 × 47 + 21 × 33) / 50 = 41.12.
  pour(tab, 4, 21)
  expect judgment(tab) == ["50 ✓", "50.2 ✓", "41.1 ✓", "Fra Bartolo will take it."]
  expect tab.attribute(css(".marker"), "transform") == "translate(180.72 147.25)"
  expect tab.count(css(".thread")) == 2
  expect tab.has_text(css("figcaption"), "tips 2 soldi for each extra 15 points of purity,")
  blue = fill_of(Shade { depth: 502, purity: 411 })
  expect tab.attribute(css(".preview .sky"), "fill") == blue
  expect tab.count(css(".wall .painted")) == 0

  tab.click("Sell for 40 soldi")
  tab.click("Take the money")
  expect purse_and_day(tab) == ["78 soldi", "Day 8"]
  expect tab.attribute(css(".wall .painted"), "fill") == blue
  expect tab.texts(css(".taken")) == ["0 of 43", "0 of 36", "0 of 14"]
  expect tab.texts(css(".letter")) == ["B", "C", "D"]
}

test "the painter says what's wrong, and tips for what he can see" {
  tab = open_game(stocked())
  tab.click(card_of(:shepherd_robe))
  pour(tab, 4, 21)
  pour(tab, 5, 5)
  expect poured(tab) == ["0", "0", "0", "20", "5"]
  expect tab.value(slider(4)) == "20"
  expect judgment(tab) == ["25 ✓", "42.8", "29.8", "It's too pale. It's too gray."]
  expect tab.is_disabled("Sell for 40 soldi")

  pour(tab, 1, 25)
  expect judgment(tab)
    == ["25 ✓", "67.0 ✓", "72.0 ✓", "Fra Bartolo can see that it's 2 steps better."]
  tab.click("Sell for 44 soldi")
  expect purse_and_day(tab)[0] == "82 soldi"
}

test "a blend that's left half made takes nothing from the jars" {
  tab = open_game(stocked())
  tab.click("Blending")
  pour(tab, 1, 43)
  expect judgment(tab) == ["43", "67.0", "72.0 ✓", "It's 7 grains short. It's too deep."]
  tab.click(card_of(:noah_sky))
  expect judgment(tab) == ["0", "–", "–", "It's 60 grains short."]
  expect tab.texts(css(".taken"))[0] == "0 of 43"
}

test "a jar that another tab sells off leaves the blend" {
  tab = open_game(stocked())
  tab.click("Blending")
  pour(tab, 3, 29)
  pour(tab, 4, 21)
  other = open_tab("/")
  other.click("Jar 4: 21 grains, depth 45, purity 33")
  other.click("Sell for 4 soldi")
  expect judgment(tab) == ["29", "54.0 ✓", "47.0 ✓", "It's 21 grains short."]
}

test "with a bare shelf, the room says where to begin" {
  tab = open_tab("/")
  tab.click("Blending")
  expect tab.has_text(css(".hint"), "Buy a stone in the workshop")
}

// The depth is (36 × 61 + 4 × 67 + 10 × 54) / 50 = 60.08.
test "a sky that's a hair too deep doesn't read as if it were in range" {
  tab = open_game(stocked())
  tab.click("Blending")
  for (jar, grains) in [(2, 36), (1, 4), (3, 10)] { pour(tab, jar, grains) }
  expect judgment(tab) == ["50 ✓", "over 60", "58.3 ✓", "It's too deep."]
}

test "the room says when no blend of these jars could do" {
  tab = open_game(stocked())
  tab.click("Blending")
  expect tab.count(css(".stuck")) == 0
  tab.click(card_of(:noah_sky))
  expect tab.has_text(css(".stuck"), "Your jars are too deep for this.")
}

// Jar 3 is just short of the robe's purity, and jar 4 is short of its depth too.
test "the hint says which way the jars fall short" {
  var books = stocked()
  for _ in 0..2 { books.sell_off(books.jars[0]) }
  is_pale = each(true, false)
  if is_pale { books.sell_off(books.jars[0]) }
  tab = open_game(books)
  tab.click(card_of(:shepherd_robe))
  fault = if is_pale { "pale" } else { "gray" }
  expect tab.has_text(css(".stuck"), "Your jars are too {fault} for this.")
}

test "a half-made blend is still there after a trip to the workshop for another jar" {
  tab = open_game(kneaded())
  tab.click("Wash the dough")
  tab.click("Blending")
  pour(tab, 1, 20)
  for step in ["Workshop", "Wash the dough", "Blending"] { tab.click(step) }
  expect tab.texts(css(".taken")) == ["20 of 43", "0 of 36"]
}

fn open_blend(tab: BrowserTab, order: Order) -> List<Text> {
  tab.click(card_of(order))
  poured(tab)
}

test "each order's blend stays as it was left, wherever the player wanders" {
  set_time_limit(120s)

  var rng = random.new(each(0..4))
  var tab = open_game(stocked())
  orders = stocked().open_orders()
  var left = orders.map(order => open_blend(tab, order))
  for _ in 0..8 {
    at = rng.below(orders.size)
    tab.click(card_of(orders[at]))
    pour(tab, rng.between(1, 5), rng.between(1, 14))
    left[at] = poured(tab)

    match rng.below(4) {
      0 => tab.reload()
      1 => {
        tab.close()
        tab = open_tab("/")
      }
      else => tab.click(["Workshop", "Outfitter", "Chapel"][rng.below(3)])
    }

    expect orders.map(order => open_blend(tab, order)) == left
  }
}

test "a blend that was set aside takes only what another sale has left" {
  tab = open_game(stocked())
  tab.click(card_of(:shepherd_sky))
  pour(tab, 1, 30)
  pour(tab, 4, 20)
  tab.click(card_of(:shepherd_robe))
  pour(tab, 1, 25)
  for step in ["Sell for 44 soldi", "Take the money"] { tab.click(step) }
  expect open_blend(tab, :shepherd_sky) == ["18", "0", "0", "20", "0"]
  expect tab.is_visible("It's 12 grains short.")
}

// Jar 2 pushes jar 1 out, so the robe is left at 0, 25 and 0.
fn set_robe_aside() -> BrowserTab {
  tab = open_game(washed_thrice())
  tab.click(card_of(:shepherd_robe))
  for jar in [1, 2] { pour(tab, jar, 25) }
  tab
}

fn sell_sky(tab: BrowserTab, second: Int, third: Int) {
  tab.click(card_of(:shepherd_sky))
  pour(tab, 3, third)
  pour(tab, 2, second)
  sell_blend(tab)
}

test "a blend whose only jar has gone is empty, in every tab and after a reload" {
  set_time_limit(120s)

  tab = set_robe_aside()
  if each(true, false) {
    sell_sky(tab, 36, 14)
  } else {
    for step in ["Workshop", "Jar 2: 36 grains, depth 61, purity 60", "Sell for 19 soldi"] {
      tab.click(step)
    }
  }

  for either in [tab, open_tab("/"), tab] {
    expect open_blend(either, :shepherd_robe) == ["0", "0"]
    expect either.is_visible("It's 25 grains short.") and either.is_disabled("Sell for 40 soldi")
    either.reload()
  }
}

test "a blend keeps what's left of its jar, and no slider brings in another to make up the loss" {
  tab = set_robe_aside()
  sell_sky(tab, 21, 29)
  expect open_blend(tab, :shepherd_robe) == ["0", "15"]
  expect tab.is_visible("It's 10 grains short.")
  pour(tab, 2, 14)
  expect poured(tab) == ["0", "14"]
}

test "easing off a slider brings back what it has just pushed out" {
  tab = set_robe_aside()
  pour(tab, 2, 10)
  expect poured(tab) == ["15", "10", "0"]
}

// The game wrote this for that robe, when a blend could still refill itself. Don't regenerate it.
const old_robe_blend =
  `{"game_id":1,"recipe":{"wishes":[{"jar":2,"grains":25},{"jar":1,"grains":25}]}}`

test "a blend that an earlier version saved loads as it was left, and doesn't refill either" {
  tab = open_game(washed_thrice())
  tab.store(:local, "blend/shepherd_robe", old_robe_blend)
  expect open_blend(tab, :shepherd_robe) == ["0", "25", "0"]
  sell_sky(tab, 21, 29)
  expect open_blend(tab, :shepherd_robe) == ["0", "15"]
}

test "a new game's jars aren't drawn on by the last game's blends" {
  tab = open_game(stocked())
  tab.click("Blending")
  pour(tab, 1, 20)
  for step in ["Chapel", "New game", "Start again"] { tab.click(step) }
  tab.click(css(".offer:first-child button"))
  for step in ["Turn the pestle", "Stop and knead", "Wash the dough"] { tab.click(step) }
  expect open_blend(tab, :shepherd_sky) == ["0"]
}

test "two tabs weigh out the same blend" {
  tabs = [open_game(stocked()), open_tab("/")]
  for tab in tabs { tab.click("Blending") }
  pour(tabs[0], 3, 29)
  pour(tabs[1], 4, 21)
  for tab in tabs { expect poured(tab) == ["0", "0", "29", "21", "0"] }
}

test "a blend can be made and sold though the last one is damaged, or this one can't be saved" {
  tab = open_game(stocked())
  if each(true, false) {
    tab.store(:local, "blend/shepherd_sky", "lapis")
  } else {
    tab.set_storage_full(true)
  }

  tab.click("Blending")
  pour(tab, 3, 29)
  pour(tab, 4, 21)
  tab.click("Sell for 40 soldi")
  expect purse_and_day(tab) == ["78 soldi", "Day 8"]
}

test "a commission is blended, kept over a reload, and delivered once" {
  tab = open_game(with_deals(midway(28), accepted: [taddeos_sky()]))
  tab.click(css(".order.town"))
  pour(tab, 1, 90)
  pour(tab, 2, 60)
  tab.reload()
  expect open_blend(tab, :jonah_sky) == ["0", "0"]
  other = open_tab("/")
  for either in [tab, other] { either.click(css(".order.town")) }
  expect judgment(tab)
    == ["150 ✓", "50.0 ✓", "51.2 ✓", "Master Taddeo can see that it's 1 step better."]
  expect tab.has_text(
    css("figcaption"),
    "tips 7 soldi for each extra 6 points of purity, for 4 steps at most,",
  )

  tab.click("Deliver for 102 soldi")
  expect tab.is_visible("Master Taddeo pays the remaining 95 soldi, and a tip of 7.")
  expect tab.attribute(css("dialog [data-work] .sky"), "fill")
    == fill_of(Shade { depth: 500, purity: 512 })
  tab.click("Take the money")
  for either in [tab, other] {
    expect purse_and_day(either) == ["402 soldi", "Day 28"]
    expect either.texts(css(".letter")) == ["E", "F", "G"]
    expect not either.is_visible("Deliver for 102 soldi")
  }
}

test "the town's painters see every step, but pay for four" {
  tab = open_game(with_deals(midway(20, held: [(150, 50, 99), (100, 66, 54)]), accepted: [
    taddeos_sky(), caterinas_robe(),
  ]))
  tab.click(css(".order", showing: "inn's sign"))
  pour(tab, 1, 150)
  expect tab.is_visible("Master Taddeo can see that it's 9 steps better.")
  for step in ["Deliver for 123 soldi", "Take the money", css(".order.town")] { tab.click(step) }
  pour(tab, 2, 100)
  expect tab.is_visible("Suor Caterina can see that it's 5 steps better.")
  tab.click("Deliver for 94 soldi")
  expect purse_and_day(tab) == ["517 soldi", "Day 20"]
}

test "a commission that's one grain too gray is refused, and hinted at" {
  tab = open_game(with_deals(midway(20, held: [(149, 50, 45), (1, 50, 44)]), accepted: [
    taddeos_sky(),
  ]))
  tab.click(css(".order.town"))
  pour(tab, 1, 149)
  pour(tab, 2, 1)
  expect tab.is_visible("It's too gray.") and tab.is_disabled("Deliver for 95 soldi")
  expect tab.has_text(css(".stuck"), "Your jars are too gray for this.")
}

const last_order_notice = "After this last order, the apothecary will buy what's left in your jars."

test "the room speaks of the apothecary once one order is left, whichever that is" {
  tab = open_game(staged(:annunciation_robe, overstocked().jars, day: 80))
  tab.click(card_of(each(Order.annunciation_robe, Order.madonna_robe)))
  tab.press_in(slider(1), "end")
  expect not tab.screen().contains("apothecary")
  sell_blend(tab)
  put_offers_aside(tab)
  expect tab.count(css(".ingredient")) == 3 and tab.is_visible(last_order_notice)
}

test "a commission isn't the last order, and delivering it clears nothing out" {
  jars = jars_of([(100, 91, 93), (160, 50, 45)])
  tab = open_game(with_deals(staged(:madonna_robe, jars, day: 20), accepted: [taddeos_sky()]))
  tab.click(css(".order.town"))
  pour(tab, 2, 150)
  expect not tab.screen().contains("apothecary")
  for step in ["Deliver for 95 soldi", "Take the money"] { tab.click(step) }
  expect tab.texts(css(".taken")) == ["0 of 100", "0 of 10"] and tab.is_visible(last_order_notice)
}

test "the last order's frame is enlarged, and the ring is checked just when it's inside" {
  jars = jars_of([(90, 91, 93), each((1, 90, 93), (1, 91, 92))])
  tab = open_game(staged(:madonna_robe, jars))
  tab.click("Blending")
  pour(tab, 1, 89)
  expect tab.count(css(".marker.inside")) == 1
  pour(tab, 2, 1)
  expect tab.count(css(".marker.inside")) == 0

  (frame, ring) = (tab.bounding_box(css(".frame")), tab.bounding_box(css(".marker circle")))
  expect min(frame.width, frame.height) > 4.0 * ring.width
  expect tab.count(css(".frame text, .frame ~ .dot")) == 0
}

const bench_warning = "What's on your bench will be thrown out, and will fetch nothing."

// On day 72, with 1,810 soldi, the free stone has had these turns. It's kneaded unless `washings`
// is none.
fn with_bench(turns: Int, washings: Int?, next: Order = :madonna_robe) -> Shop {
  var books = staged(next, jars_of([(90, 91, 93)]), day: 70 - (washings else 0), purse: 1810)
  work_stone(edit books, free_stone, turns: turns, washings: washings)
  books
}

test "the last order warns of an unwashed dough, and its sale asks nothing and pays the same" {
  tab = open_game(with_bench(5, 0))
  tab.click("Blending")
  expect purse_and_day(tab) == ["1,810 soldi", "Day 72"] and tab.is_visible(bench_warning)
  finish_chapel(tab)
  expect tab.is_visible("You retire with 2,890 soldi, as the envy of Florence.")
}

// Tries it in the workshop, where the player would.
fn could_fill_a_jar(books: Shop) -> Bool {
  var tried = copy books
  tried.grind()
  tried.knead()
  tried.wash() catch _ { return false }
  true
}

// It frees just 7 grains, so it's spent after four washings.
fn poor_dough() -> Shop {
  var books = nearly_finished(40)
  for _ in 0..4 { books.wait_for_stones() }
  work_stone(edit books, free_stone, turns: 1, washings: 4)
  expect not could_fill_a_jar(books)
  books
}

test "the last order warns of the bench just when another jar could be had from it" {
  set_time_limit(120s)

  // A stone, a powder, a dough at each washing, a dough too poor for a fifth, and an empty bench.
  books = each(
    with_bench(0, none),
    with_bench(3, none),
    with_bench(5, each(0..=5)),
    poor_dough(),
    nearly_finished(72),
  )
  tab = open_game(books)
  tab.click("Blending")
  expect tab.is_visible(bench_warning) == could_fill_a_jar(books)
  expect tab.is_visible(last_order_notice)
}

test "the room says nothing of the bench while two orders are left, or for a commission" {
  tab = open_game(
    if each(true, false) {
      with_bench(5, 0, next: :annunciation_robe)
    } else {
      with_deals(with_bench(5, 0), accepted: [taddeos_sky(offered_on: 70)])
    }
  )
  tab.click(css("aside ul:first-of-type li:last-child .order"))
  expect tab.count(css(".ingredient")) == 1 and not tab.screen().contains("bench")
}
