import test_tabs { BrowserTab, css, open_tab }
import ../helpers {
  jars_of, nearly_finished, overstocked, staged, stocked, taddeos_sky, with_deals,
}
import ../page_helpers {
  ending, fill_of, finish_chapel, open_game, purse_and_day, put_offers_aside, unfined,
  weigh_out_madonnas_robe,
}
import ../rules/commissions { Commission, Work }
import ../rules/judging { Part, Terms }
import ../rules/player { played }
import ../rules/shelf { Scoop }

with test_tabs

test "the chapel lists each blue, and what the prior would pay today" {
  var books = stocked()
  books.sell(:shepherd_robe, [Scoop { jar: 1, grains: 20 }, Scoop { jar: 2, grains: 5 }])
  tab = open_game(books)
  tab.click("Chapel")
  expect tab.texts(css(".sample"))
    == ["Robe for The Good Shepherd depth 65.8, purity 69.6, 44 soldi"]
  expect tab.has_text(css(".stage header"), "Today that would be 720 soldi.")
}

test "the game goes on after the feast" {
  var late = stocked()
  for _ in 0..36 { late.wait_for_stones() }
  tab = open_game(late)
  tab.click("Take it free, stone 4")
  tab.click("Chapel")
  expect purse_and_day(tab) == ["38 soldi", "Day 82", "100 soldi"]
  expect tab.has_text(css(".stage header"), "too late for the prior's reward")
}

test "the chapel names the fine beside the reward, up to the feast day itself" {
  (day, reward) = each((70, 100), (80, 0))
  tab = open_game(nearly_finished(day))
  tab.click("Chapel")
  expect purse_and_day(tab) == ["2,000 soldi", "Day {day}"]
  expect tab.has_text(
    css(".stage header"),
    "Today that would be {reward} soldi. If it's late, he'll fine you 50 soldi for each day after the feast.",
  )
}

test "after the feast, every room shows the fine so far, and the purse is untouched" {
  set_time_limit(120s)

  (day, fine) = each((81, "50"), (90, "500"), (150, "3,500"))
  tab = open_game(nearly_finished(day))
  for room in ["Workshop", "Blending", "Outfitter", "Ledger", "Chapel"] {
    tab.click(room)
    expect purse_and_day(tab) == ["2,000 soldi", "Day {day}", "{fine} soldi"]
  }

  expect tab.has_text(css(".stage header"), "after day 80. So far that's {fine} soldi.")
}

test "the ending says what the prior really took, in every tab and after a reload" {
  set_time_limit(120s)

  (day, fortune, title, settled) = each(
    (
      70,
      "3,100",
      "the seller of the best blue in Italy",
      "It was done with 10 days to spare, for which the prior paid 100 soldi.",
    ),
    (80, "3,000", "the seller of the best blue in Italy", unfined),
    (
      81,
      "2,950",
      "the envy of Florence",
      "It was 1 day late, for which the prior took a fine of 50 soldi.",
    ),
    (
      90,
      "2,500",
      "the envy of Florence",
      "It was 10 days late, for which the prior took a fine of 500 soldi.",
    ),
    (
      150,
      "0",
      "an honest tradesman",
      "It was 70 days late, for which the prior took a fine of 3,000 soldi.",
    ),
  )
  tabs = [open_game(nearly_finished(day)), open_tab("/")]
  for tab in tabs { weigh_out_madonnas_robe(tab) }
  for step in ["Sell for 1,000 soldi", "Take the money"] { tabs[0].click(step) }
  for tab in [tabs[0], tabs[1], tabs[0]] {
    expect ending(tab) == ["You retire with {fortune} soldi, as {title}.", settled]
    expect purse_and_day(tab) == ["{fortune} soldi", "Day {day}"]
    tab.reload()
  }
}

test "the ending and the ledger show what the apothecary bought, in every tab and after a reload" {
  set_time_limit(120s)

  tabs = [open_game(overstocked()), open_tab("/")]
  finish_chapel(tabs[0])
  for tab in [tabs[0], tabs[1], tabs[0]] {
    expect ending(tab) == [
      "You retire with 3,063 soldi, as the seller of the best blue in Italy.",
      unfined,
      "As the shop closed, the apothecary bought 3 jars, holding 95 grains, for 63 soldi.",
    ]
    tab.click("Ledger")
    expect tab.texts(css(".readings div"))[2..4] == ["On the shelf 0", "At the apothecary's 95"]
    tab.reload()
  }
}

test "each of the middle titles begins at its own fortune" {
  (purse, retired) = each(
    (999, "1,999 soldi, as an honest tradesman"),
    (1000, "2,000 soldi, as a master of the guild"),
    (1499, "2,499 soldi, as a master of the guild"),
    (1500, "2,500 soldi, as the envy of Florence"),
  )
  tab = open_game(nearly_finished(80, purse: purse))
  finish_chapel(tab)
  expect ending(tab)[0] == "You retire with {retired}."
}

test "the Madonna's robe lights the candles, and the prior pays for a single day to spare" {
  flames = css(".wall [fill='#f2a230']")
  tab = open_game(nearly_finished(79))
  tab.click("Chapel")
  expect tab.count(css(".wall")) == 1 and tab.count(flames) == 0
  finish_chapel(tab)
  expect tab.count(flames) == 2
  expect ending(tab) == [
    "You retire with 3,010 soldi, as the seller of the best blue in Italy.",
    "It was done with 1 day to spare, for which the prior paid 10 soldi.",
  ]
}

test "the apothecary's money counts toward the title" {
  (purse, retired) = each(
    (1937, "3,000 soldi, as the seller of the best blue in Italy"),
    (1936, "2,999 soldi, as the envy of Florence"),
  )
  tab = open_game(overstocked(purse: purse))
  finish_chapel(tab)
  expect ending(tab)[0] == "You retire with {retired}."
}

test "the ending leaves out a jar that was sold by hand" {
  tab = open_game(overstocked())
  for step in ["Jar 2: 80 grains, depth 70, purity 60", "Sell for 50 soldi"] { tab.click(step) }
  finish_chapel(tab)
  expect purse_and_day(tab) == ["3,063 soldi", "Day 80"]
  expect ending(tab)[2]
    == "As the shop closed, the apothecary bought 2 jars, holding 15 grains, for 13 soldi."
}

test "the ending names a last grain, and says nothing of the apothecary if that went by hand" {
  var books = staged(:madonna_robe, jars_of([(90, 91, 93), (1, 20, 10)]), day: 80)
  is_sold_by_hand = each(true, false)
  if is_sold_by_hand { books.sell_off(books.jars[1]) }
  tab = open_game(books)
  finish_chapel(tab)
  expect purse_and_day(tab) == ["3,001 soldi", "Day 80"]
  if is_sold_by_hand {
    expect not tab.screen().contains("apothecary")
  } else {
    expect ending(tab)[2].ends_with("bought 1 jar, holding 1 grain, for 1 soldo.")
  }
}

test "a new game has to be confirmed" {
  tab = open_game(stocked())
  for step in ["Chapel", "New game", "Cancel"] { tab.click(step) }
  expect purse_and_day(tab) == ["38 soldi", "Day 8"]
  for step in ["New game", "Start again"] { tab.click(step) }
  expect purse_and_day(tab) == ["60 soldi", "Day 1"] and tab.is_visible("Choose a stone")
}

test "each sample is the color of its own sale" {
  books = played(1, sales: 4)
  tab = open_game(books)
  put_offers_aside(tab)
  tab.click("Chapel")
  for i, sale in books.sales {
    blue = color_of(sale.jar.shade() else panic("no blend is sold empty"))
    style = tab.attribute(css(".sample:nth-child({i + 1}) .swatch"), "style")
    expect style == "background-color: rgb({blue.red()}, {blue.green()}, {blue.blue()});"
  }
}

test "a yes to giving up one game doesn't erase the next, which another tab has begun" {
  tab = open_game(played(2))
  tab.click("New game")
  other = open_tab("/")
  for step in ["New game", "Start again", "Take it free, stone 4"] { other.click(step) }
  tab.click("Start again")
  expect purse_and_day(other) == ["60 soldi", "Day 3"] and other.is_visible("Grind it")
  expect tab.is_visible("The game has moved on in another tab, so it has been kept.")
}

test "a game that has never been saved can be given up too" {
  tab = open_tab("/")
  if each(true, false) {
    tab.set_storage_full(true)
    tab.click("Take it free, stone 4")
  }

  for step in ["Chapel", "New game", "Start again"] { tab.click(step) }
  expect purse_and_day(tab) == ["60 soldi", "Day 1"] and tab.is_visible("Choose a stone")
}

test "a forfeit shows beside the purse, until the ending says what the town really took" {
  set_time_limit(120s)

  (day, fortune, title, settled) = each(
    (70, "3,006", "the seller of the best blue in Italy", "The town took 94 soldi."),
    (139, "0", "an honest tradesman", "The town was owed 94 soldi, and took 50 soldi."),
    (150, "0", "an honest tradesman", "The town was owed 94 soldi, and took nothing."),
  )
  tab = open_game(with_deals(nearly_finished(day), accepted: [taddeos_sky()]))
  expect tab.texts(css(".masthead dl > div"))[..2]
    == ["Purse 2,000 soldi", "Owed to the town 94 soldi"]
  finish_chapel(tab)
  expect ending(tab)[0] == "You retire with {fortune} soldi, as {title}."
  expect ending(tab)[2] == "You kept 0 promises and broke 1. {settled}"
  expect purse_and_day(tab) == ["{fortune} soldi", "Day {day}"]
}

test "each of the town's works shows once it's delivered, apart from the wall, in its own blue" {
  set_time_limit(120s)

  (part, kept) = each((Part.sky, 0), (Part.sky, 2), (Part.sky, 7), (Part.robe, 7))
  terms = Terms { ..taddeos_sky().terms, part }
  promises = Work.all.map(work => Commission { work, terms, offered_on: 40 })
  jars =
    jars_of(Work.all.map(work => (Size(150), pigment.Percent(50 + Int(work)), pigment.Percent(51))))
  var books = with_deals(staged(:madonna_robe, jars), accepted: promises)
  for at in 0..kept {
    _ = books.deliver(promises[at], [Scoop { jar: at + 1, grains: 150 }])
  }

  tab = open_game(books)
  tab.click("Chapel")
  expect tab.is_visible("About the town") == (kept > 0)
  expect tab.count(css(".work .painted")) == kept and tab.count(css(".wall .painted")) == 13
  for at, work in Work.all[..kept] {
    expect tab.attribute(css(".work [data-work={work.name}] .{part.name}"), "fill")
      == fill_of(pigment.shade(50 + at, 51))
  }

  if kept == 2 {
    expect tab.texts(css(".work")) == [
      "Sky for the inn's sign depth 50.0, purity 51.0, 149 soldi",
      "Sky for the dyers' banner depth 51.0, purity 51.0, 149 soldi",
    ]
  }
}
