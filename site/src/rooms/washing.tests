import test_tabs { css }
import ../helpers { fully_stocked, kneaded }
import ../page_helpers { fill_of, open_game, purse_and_day }
import ../rules/pigment { shade }
import ../rules/shop { Shop }

with test_tabs

test "a washing gives the jar that was promised, and takes a day" {
  tab = open_game(kneaded())
  expect tab.is_disabled("Throw out the rest")
  tab.click("Wash the dough")
  expect tab.is_visible("The 2nd washing will give 36 grains of depth 61 and purity 60.")
  tab.click("Wash the dough")
  expect tab.texts(css(".shelf li"))
    == ["1 43 grains depth 67 purity 72", "2 36 grains depth 61 purity 60"]
  expect tab.attribute(css(".shelf li:last-child .contents"), "fill") == fill_of(shade(61, 60))
  expect tab.count(css(".settled")) == 2
  expect tab.attribute(css(".cloud"), "fill") == fill_of(shade(61, 60))
  expect tab.texts(css(".dot.faint")) == ["1st", "2nd"]
  expect tab.texts(css(".readings dd")) == ["323 grains", "244", "79", "0"]
  expect purse_and_day(tab) == ["38 soldi", "Day 5"]
  tab.click("Throw out the rest")
  expect tab.is_visible("Choose a stone")
}

test "the dough gives five jars and no more" {
  tab = open_game(kneaded())
  for _ in 0..7 { tab.click(css(".scene")) }
  expect tab.count(css(".shelf li")) == 5 and tab.is_disabled("Wash the dough")
  expect purse_and_day(tab) == ["38 soldi", "Day 8"]
}

test "a full shelf stops the washing until a jar goes to the apothecary" {
  tab = open_game(fully_stocked())
  for step in ["Take it free, stone 4", "Turn the pestle", "Stop and knead"] { tab.click(step) }
  expect tab.is_disabled("Wash the dough") and tab.has_text(css(".advice"), "The shelf is full.")

  tab.click("Jar 1: 43 grains, depth 67, purity 72")
  tab.click("Keep it")
  expect tab.count(css(".shelf li")) == 10

  // 43 × 0.67 × 0.72 × 1.5 is 31.1.
  tab.click("Jar 1: 43 grains, depth 67, purity 72")
  tab.click("Sell for 31 soldi")
  expect purse_and_day(tab)[0] == "69 soldi" and not tab.is_disabled("Wash the dough")
}

test "a dough without a grain to give fills no jar, and can be thrown out" {
  tab = open_game(Shop(68))
  for step in ["Take it free, stone 4", "Turn the pestle", "Stop and knead"] { tab.click(step) }
  expect tab.is_visible("The dough has no blue left to give.") and tab.is_disabled("Wash the dough")
  tab.click("Throw out the rest")
  expect tab.is_visible("Choose a stone")
}
