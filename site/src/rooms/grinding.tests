import test_tabs { css }
import ../page_helpers { open_game }
import ../rules/shop { Shop }

with test_tabs

// The stone has 323 × 59% = 190 grains of blue, and begins to pale after five turns.
test "grinding frees pigment, and then pales it, and stops at ten turns" {
  tab = open_game(Shop(1))
  tab.click("Buy for 22 soldi, stone 2")
  expect tab.has_text(css(".stage header"), "59% blue, of depth 67")
  expect tab.is_disabled("Stop and knead")

  for _ in 0..5 { tab.click("Turn the pestle") }
  expect tab.texts(css(".readings dd")) == ["5 of 10", "146 grains", "67", "72"]
  expect tab.is_visible("The color is holding.")

  for _ in 0..6 { tab.click(css(".scene")) }
  expect tab.texts(css(".readings dd")) == ["10 of 10", "190 grains", "38", "72"]
  expect tab.has_text(css(".advice"), "paled by 29.")
  expect tab.is_disabled("Turn the pestle")
}

// A point of depth is 3.6 units across, and a point of purity is 2.5 down from the top.
test "the chart puts the washings and the orders where their numbers say" {
  tab = open_game(Shop(1))
  tab.click("Buy for 22 soldi, stone 2")
  expect tab.attribute(css(".dot", text: "1st"), "style")?.contains("241.2px 70px") == true
  expect tab.attribute(css(".dot", text: "5th"), "style")?.contains("122.4px 207.5px") == true
  expect tab.texts(css(".frame")) == ["A", "B", "C"]
  expect tab.count(css(`.frame rect[x="108"][width="108"][height="162.5"]`)) == 1
  expect tab.count(css(`.frame rect[x="180"][width="180"][height="130"]`)) == 1
}
