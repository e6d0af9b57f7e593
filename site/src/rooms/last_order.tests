import test_tabs { css }
import ../helpers {
  free_stone, jars_of, nearly_finished, overstocked, staged, taddeos_sky, with_deals, work_stone,
}
import ../page_helpers {
  card_of, finish_chapel, open_game, pour, purse_and_day, put_offers_aside, sell_blend, slider,
}
import ../rules/orders { Order }
import ../rules/shop { Shop }

with test_tabs

const last_order_notice = "After this last order, the apothecary will buy what's left in your jars."
const bench_warning = "What's on your bench will be thrown out, and will fetch nothing."

test "the room speaks of the apothecary once one order is left, whichever that is" {
  tab = open_game(staged(:annunciation_robe, overstocked().jars, day: 80))
  tab.click(card_of(each(Order.annunciation_robe, Order.madonna_robe)))
  tab.press_in(slider(1), "end")
  expect not tab.screen().contains("apothecary")
  sell_blend(tab)
  put_offers_aside(tab)
  expect tab.count(css(".ingredient")) == 3 and tab.is_visible(last_order_notice)
}

test "a commission isn't the last order, and delivering it clears nothing out" {
  jars = jars_of([(100, 91, 93), (160, 50, 45)])
  tab = open_game(with_deals(staged(:madonna_robe, jars, day: 20), accepted: [taddeos_sky()]))
  tab.click(css(".order.town"))
  pour(tab, 2, 150)
  expect not tab.screen().contains("apothecary")
  for step in ["Deliver for 95 soldi", "Take the money"] { tab.click(step) }
  expect tab.texts(css(".taken")) == ["0 of 100", "0 of 10"] and tab.is_visible(last_order_notice)
}

// On day 72, with 1,810 soldi, the free stone has had these turns. It's kneaded unless `washings`
// is none.
fn with_bench(turns: Int, washings: Int?, next: Order = :madonna_robe) -> Shop {
  var books = staged(next, jars_of([(90, 91, 93)]), day: 70 - (washings else 0), purse: 1810)
  work_stone(edit books, free_stone, turns: turns, washings: washings)
  books
}

test "the last order warns of an unwashed dough, and its sale asks nothing and pays the same" {
  tab = open_game(with_bench(5, 0))
  tab.click("Blending")
  expect purse_and_day(tab) == ["1,810 soldi", "Day 72"] and tab.is_visible(bench_warning)
  finish_chapel(tab)
  expect tab.is_visible("You retire with 2,890 soldi, as the envy of Florence.")
}

// Tries it in the workshop, where the player would.
fn could_fill_a_jar(books: Shop) -> Bool {
  var tried = copy books
  tried.grind()
  tried.knead()
  tried.wash() catch _ { return false }
  true
}

// It frees just 7 grains, so it's spent after four washings.
fn poor_dough() -> Shop {
  var books = nearly_finished(40)
  for _ in 0..4 { books.wait_for_stones() }
  work_stone(edit books, free_stone, turns: 1, washings: 4)
  expect not could_fill_a_jar(books)
  books
}

test "the last order warns of the bench just when another jar could be had from it" {
  set_time_limit(120s)

  // A stone, a powder, a dough at each washing, a dough too poor for a fifth, and an empty bench.
  books = each(
    with_bench(0, none),
    with_bench(3, none),
    with_bench(5, each(0..=5)),
    poor_dough(),
    nearly_finished(72),
  )
  tab = open_game(books)
  tab.click("Blending")
  expect tab.is_visible(bench_warning) == could_fill_a_jar(books)
  expect tab.is_visible(last_order_notice)
}

test "the room says nothing of the bench while two orders are left, or for a commission" {
  tab = open_game(
    if each(true, false) {
      with_bench(5, 0, next: :annunciation_robe)
    } else {
      with_deals(with_bench(5, 0), accepted: [taddeos_sky(offered_on: 70)])
    }
  )
  tab.click(css("aside ul:first-of-type li:last-child .order"))
  expect tab.count(css(".ingredient")) == 1 and not tab.screen().contains("bench")
}
