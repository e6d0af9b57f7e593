import test_tabs { css, open_tab }
import ../helpers { caterinas_robe, midway, taddeos_sky, with_deals }
import ../page_helpers { open_game, purse_and_day }

with test_tabs

test "each card states its order, and shows how finely its painter sees" {
  tab = open_tab("/")
  expect tab.texts(css(".terms > *")) == [
    "Sky for The Good Shepherd",
    "50 grains, depth 30–60, purity 35+",
    "Fra Bartolo pays 40 soldi",
    "sees steps of 15",
    "Robe for The Good Shepherd",
    "25 grains, depth 50+, purity 48+",
    "Fra Bartolo pays 40 soldi",
    "sees steps of 15",
    "Sky for Noah and the Dove",
    "60 grains, depth 25–45, purity 45+",
    "Young Nanni pays 80 soldi",
    "sees steps of 10",
  ]
  expect tab.count(css("li:first-child .eyesight rect")) == 7
  expect tab.count(css("li:last-child .eyesight rect")) == 10
}

test "the town's cards count the days left, beside the chapel's three" {
  (day, left) = each((20, "8 days left"), (27, "1 day left"), (28, "Due today"))
  tab = open_game(with_deals(midway(day), accepted: [taddeos_sky()], unanswered: [
    caterinas_robe(offered_on: day),
  ]))
  expect tab.texts(css(".town .terms > *"))[..4] == [
    "Sky for the inn's sign",
    "150 grains, depth 44–56, purity 45+",
    "Master Taddeo pays 142 soldi",
    "sees steps of 6",
  ]
  expect tab.texts(css(".countdown > *"))
    == [left, "Forfeit 94 soldi", "8 days left", "On offer today only"]
  expect tab.texts(css(".letter")) == ["T", "U", "E", "F", "G"]
  expect tab.texts(css(".frame")) == ["E", "F", "G", "T", "U"]
}

test "a broken promise has no card, and nor has yesterday's offer" {
  tab = open_game(with_deals(midway(29), accepted: [taddeos_sky()], unanswered: [
    caterinas_robe(offered_on: 28),
  ]))
  expect tab.texts(css(".letter")) == ["E", "F", "G"]
}

test "a countdown is red for its last two days, and then the oldest order takes its place" {
  tab = open_game(with_deals(midway(26), accepted: [taddeos_sky()]))
  tab.click(css(".order.town"))
  expect tab.texts(css(".stage h2")) == ["Sky for the inn's sign"]
  expect tab.count(css(".countdown")) == 1 and tab.count(css(".urgent")) == 0

  tab.click("Workshop")
  for day in [27, 28] {
    tab.click("Wash the dough")
    expect purse_and_day(tab)[1] == "Day {day}" and tab.count(css(".countdown.urgent")) == 1
  }

  for step in ["Wash the dough", "Break my word", "Blending"] { tab.click(step) }
  expect tab.texts(css(".stage h2")) == ["Sky for Jonah and the Whale"]
}
