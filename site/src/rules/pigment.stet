// Pigment, and what comes of mixing it.
import json { Json }

pub type Percent = Int where 0 <= it <= 100

// Depth runs from pale to dark, and purity from gray to blue.
pub data Pigment is Json { grains: Size, depth: Percent, purity: Percent }

// A blend keeps the sums over all its grains in place of their averages, so nothing is rounded.
pub data Blend is Json { grains: Size, total_depth: Size, total_purity: Size }

pub fn blend(parts: [Pigment]) -> Blend {
  claim result.grains == parts.sum(part => part.grains)
  claim result.total_depth == parts.sum(part => part.grains * part.depth)
  claim result.total_purity == parts.sum(part => part.grains * part.purity)

  // Stirring can't make a blue purer than its best ingredient, or grayer than its worst.
  claim lies_within(result, parts)

  var mixed = Blend { grains: 0, total_depth: 0, total_purity: 0 }
  for part in parts {
    invariant lies_within(mixed, parts)

    mixed.grains += part.grains
    mixed.total_depth += part.grains * part.depth
    mixed.total_purity += part.grains * part.purity
  }

  mixed
}

// A part with no grains doesn't count as an ingredient.
spec fn lies_within(mixed: Blend, parts: [Pigment]) -> Bool {
  every limit: Percent {
    (parts.any(part => part.grains > 0 and part.purity > limit)
        or mixed.total_purity <= limit * mixed.grains)
      and (parts.any(part => part.grains > 0 and part.purity < limit)
        or mixed.total_purity >= limit * mixed.grains)
  }
}

// The depth and purity that the page shows and paints with, in tenths of a point.
pub data Shade { depth: Int, purity: Int }

pub fn shade(depth: Int, purity: Int) -> Shade { Shade { depth: depth * 10, purity: purity * 10 } }

pub fn Pigment.shade(self) -> Shade { shade(@depth, @purity) }

// The weighted averages, rounded down. An empty blend has none.
pub fn Blend.shade(self) -> Shade? {
  claim (result is none) == (@grains == 0)
  claim if result is some(shown) {
    shown.purity * @grains <= @total_purity * 10 < (shown.purity + 1) * @grains
      and shown.depth * @grains <= @total_depth * 10 < (shown.depth + 1) * @grains
  }

  if @grains == 0 { return none }
  Shade { depth: @total_depth * 10 / @grains, purity: @total_purity * 10 / @grains }
}
