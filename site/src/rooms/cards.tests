import test_tabs { css, open_tab }

test "each card states its order, and shows how finely its painter sees" with test_tabs {
  tab = open_tab("/")
  expect tab.texts(css(".terms > *")) == [
    "Sky for The Good Shepherd",
    "50 grains, depth 30–60, purity 35+",
    "Fra Bartolo pays 40 soldi",
    "sees steps of 15",
    "Robe for The Good Shepherd",
    "25 grains, depth 50+, purity 48+",
    "Fra Bartolo pays 40 soldi",
    "sees steps of 15",
    "Sky for Noah and the Dove",
    "60 grains, depth 25–45, purity 45+",
    "Young Nanni pays 80 soldi",
    "sees steps of 10",
  ]
  expect tab.count(css("li:first-child .eyesight rect")) == 7
  expect tab.count(css("li:last-child .eyesight rect")) == 10
}
