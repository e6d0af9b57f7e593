import json
import test_tabs { BrowserTab, css, open_tab }
import ./helpers { kneaded, stocked }
import ./page_helpers {
  card_of, fill_of, open_game, open_save, pour_scoops, poured, purse_and_day, put_offers_aside,
  sell_blend, slider,
}
import ./rules/player { Move, played }
import ./rules/shop { Shop }

with test_tabs

test "README.md's first sale goes as it says" {
  tab = open_save(`{"seed":1}`)
  expect purse_and_day(tab) == ["60 soldi", "Day 1"]
  tab.click("Buy for 22 soldi, stone 2")
  for _ in 0..5 { tab.click("Turn the pestle") }
  for step in ["Stop and knead", "Wash the dough"] { tab.click(step) }
  expect tab.is_visible("Jar 1: 43 grains, depth 67, purity 72")

  tab.click(card_of(:shepherd_robe))
  tab.press_in(slider(1), "end")
  expect poured(tab) == ["25"] and tab.count(css(".marker.inside")) == 1
  tab.click("Sell for 44 soldi")
  expect tab.is_visible("Fra Bartolo pays 40 soldi, and a tip of 4.")
  tab.click("Take the money")
  expect purse_and_day(tab) == ["82 soldi", "Day 4"]
}

test "the wall has each blue that was sold, in its own place, and no other" {
  saved = played(1, sales: each(0, 5, 14))
  tab = open_game(saved)
  expect tab.count(css(".wall .painted")) == saved.sales.size
  for sale in saved.sales {
    place = css(".wall [data-picture={sale.order.picture.name}] .{sale.order.part.name}")
    expect tab.attribute(place, "fill") == sale.jar.shade().map(fill_of)
  }
}

fn click_through(tab: BrowserTab, move: Move) {
  if move is not (:sell(_, _) | :buy_tool(_)) { tab.click("Workshop") }
  match move {
    :buy_stone(position) => tab.click(css(".stone:nth-child({position + 1}) button"))
    :grind => tab.click("Turn the pestle")
    :knead => tab.click("Stop and knead")
    :wash => tab.click("Wash the dough")
    :clear_bench => tab.click("Throw out the rest")
    :sell(order, scoops) => {
      tab.click(card_of(order))
      pour_scoops(tab, scoops)
      sell_blend(tab)
      put_offers_aside(tab)
    }
    :sell_off(jar) => {
      tab.click(css("[aria-label^='Jar {jar.number}:']"))
      tab.click(css("dialog .primary"))
    }
    :buy_tool(tool) => {
      tab.click("Outfitter")
      tab.click(css("[aria-label$='{tool.title}']"))
    }
  }
}

test "a whole game can be played from the first stone to the last robe" {
  set_time_limit(480s)

  var expected = Shop(2)
  tab = open_game(expected)
  while not expected.is_finished() {
    move = player.next_move(expected)
    player.make(edit expected, move)
    click_through(tab, move)
  }

  expect tab.stored(:local, "shop") == json.encode(expected)
  expect tab.texts(css("[role=tab]")) == ["Chapel", "Ledger"]
  expect tab.texts(css(".day, .stage header > *")) == [
    "Day 56",
    "The chapel is finished",
    "You retire with 2,856 soldi, as the envy of Florence.",
    "It was done with 24 days to spare, for which the prior paid 240 soldi.",
    "You kept 0 promises and broke 0. The town took nothing.",
    "As the shop closed, the apothecary bought 10 jars, holding 477 grains, for 466 soldi.",
  ]
}

test "two tabs take turns at the same dough, and neither repeats a washing" {
  first = open_game(kneaded())
  second = open_tab("/")
  for tab in [first, second, first] { tab.click("Wash the dough") }
  expect second.texts(css(".shelf b")) == ["43 grains", "36 grains", "29 grains"]
  expect purse_and_day(second) == ["38 soldi", "Day 6"]
}

fn after_moves(from: Shop, moves: Int) -> Shop {
  var later = copy from
  for _ in 0..moves {
    if not later.is_finished() { player.make(edit later, player.next_move(later)) }
  }

  later
}

test "a yes gives up just what the question was about, whatever another tab does meanwhile" {
  set_time_limit(120s)

  asked = played(2, sales: each(1, 13))
  meanwhile = each(some(0), 1, 12, 99, none).map(moves => after_moves(asked, moves)) else stocked()
  is_about_jar = each(true, false)
  jar = asked.jars[0]

  tab = open_game(asked)
  put_offers_aside(tab)
  if is_about_jar {
    tab.click(css("[aria-label^='Jar {jar.number}:']"))
  } else {
    for step in ["Chapel", "New game"] { tab.click(step) }
  }

  tab.store(:local, "shop", json.encode(meanwhile))
  tab.click(if is_about_jar { css("dialog .primary") } else { "Start again" })
  found = json.decode<Shop>(tab.stored(:local, "shop") else panic("a game was saved"))

  var expected = copy meanwhile
  if is_about_jar {
    if meanwhile.jars.has(jar) and not meanwhile.is_finished() { expected.sell_off(jar) }
  } else if meanwhile == asked {
    expected = Shop(found.id())
  }

  expect found == expected
}

test "clicking at random never breaks the page" {
  set_time_limit(120s)

  tab = open_game(played(3, sales: each(0, 6)))
  tab.run_random_steps(60)
  expect tab.is_visible("The Best Blue")
}
