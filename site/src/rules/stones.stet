// Rough lapis: what a buyer can see of a stone, and what's really in it.
import json { Json }
import random { Rng }
import ./pigment { Percent }

// Each source's typical stone. Richness is the share of it that's blue, and the price is in soldi
// for a hundred grains.
pub table Source | title: Str         | grains: Size | richness: Percent | depth: Percent | price: Size {
  offcut         | "Mason's offcut"   | 200          | 28                | 52             | 0
  pedlar         | "Pedlar's stone"   | 340          | 42                | 62             | 7
  venice         | "Venetian stone"   | 400          | 58                | 77             | 20
  badakhshan     | "Badakhshan stone" | 480          | 74                | 90             | 38
}

pub Source is Json

claim every cheap: Source {
  every dear: Source {
    if cheap.price < dear.price { cheap.richness < dear.richness and cheap.depth < dear.depth }
  }
}

// All that shows at the stall. The richness and the depth are those of the stone's skin, and
// `shape` seeds its drawing.
pub data Outside is Json {
  source: Source,
  grains: Size,
  richness: Percent,
  depth: Percent,
  shape: Int,
}

// The hardness is the number of turns of the pestle that a stone takes before it begins to pale.
pub type Hardness = Int where 3 <= it <= 6
pub data Heart is Json { richness: Percent, depth: Percent, hardness: Hardness }

pub data Stone is Json { outside: Outside, heart: Heart }

// The dealer goes by weight alone, so a good eye for a stone is worth money.
pub fn Outside.price(self) -> Size { @grains * @source.price / 100 }

// A stone's skin is near its source's typical stone, and its heart is near its skin.
pub spec fn is_true_to_source(stone: Stone) -> Bool {
  (skin, heart) = (stone.outside, stone.heart)
  (skin.richness - skin.source.richness).abs() <= 11
    and (skin.depth - skin.source.depth).abs() <= 8
    and (heart.richness - skin.richness).abs() <= 9
    and (heart.depth - skin.depth).abs() <= 4
}

fn near(edit rng: Rng, middle: Percent, spread: Percent) -> Percent {
  (middle + rng.between(-spread, spread)).clamp(0, 100)
}

pub fn quarry(edit rng: Rng, source: Source) -> Stone {
  claim result.outside.source == source and is_true_to_source(result)

  outside = Outside {
    source,
    grains: source.grains * rng.between(80, 120) / 100,
    richness: near(edit rng, source.richness, 11),
    depth: near(edit rng, source.depth, 8),
    shape: rng.below(1_000_000),
  }

  heart = Heart {
    richness: near(edit rng, outside.richness, 9),
    depth: near(edit rng, outside.depth, 4),
    hardness: rng.between(3, 6),
  }

  Stone { outside, heart }
}

test "a stone's skin is a fair guide to its heart" (seed: u32, source: Source) {
  var rng = random.new(seed)
  stone = quarry(edit rng, source)
  expect (stone.heart.richness - stone.outside.richness).abs() <= 9
  expect (stone.heart.depth - stone.outside.depth).abs() <= 4
}
