// How the page writes its quantities.

pub fn soldi(amount: Int) -> Text {
  if amount == 1 { "1 soldo" } else { "{amount.with_commas()} soldi" }
}

pub fn grains(weight: Int) -> Text {
  if weight == 1 { "1 grain" } else { "{weight.with_commas()} grains" }
}

expect [soldi(0), soldi(1), soldi(2500)] == ["0 soldi", "1 soldo", "2,500 soldi"]
expect [grains(1), grains(1200)] == ["1 grain", "1,200 grains"]
