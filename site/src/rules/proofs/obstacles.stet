part of obstacles

// These are Aim's rank and total, in numbers that can't overflow.
spec fn rank_of(aim: Aim, part: Pigment) -> Int {
  aim.depth * part.depth + aim.purity * part.purity
}

spec fn total_of(aim: Aim, mixed: Split) -> Int {
  aim.depth * mixed.total_depth + aim.purity * mixed.total_purity
}

spec fn is_blend(held: [Pigment], weight: Int, mixed: Blend) -> Bool {
  mixed.grains == weight and can_make(held, whole(mixed))
}

spec fn ranks_lowest(held: [Pigment], best: Blend, aim: Aim) -> Bool {
  every other: Blend {
    if is_blend(held, best.grains, other) {
      total_of(aim, whole(best)) <= total_of(aim, whole(other))
    }
  }
}

// The extreme blend takes all of each pigment that ranks below some cutoff, and none that ranks
// above it. Measured from that cutoff, any other share of any pigment can only raise the total.
proof fn no_blend_ranks_lower(
  aim: Aim,
  taken: [Pigment],
  held: [Pigment],
  cutoff: Int,
  other: Split,
) {
  require split.are_drawn_from(taken, held) and other.cuts == 1 and can_make(held, other)
  require every at, part in held {
    (taken[at].grains == 0 or rank_of(aim, part) <= cutoff)
      and (taken[at].grains == part.grains or rank_of(aim, part) >= cutoff)
  }

  claim total_of(aim, split.all_of(taken)) - cutoff * split.all_of(taken).pieces
    <= total_of(aim, other) - cutoff * other.pieces
  decreases held.size

  last = held.last() else return
  (end, share) = (held.size - 1, split.last_share(held, other))
  no_blend_ranks_lower(aim, taken[..end], held[..end], cutoff, split.less(other, share, last))
  prove split.all_of(taken[..end]) == split.less(split.all_of(taken), taken[end].grains, last)
  prove (taken[end].grains - share) * (rank_of(aim, last) - cutoff) <= 0
}

// Either how far a blend misses each quality, or what a point of each miss costs.
spec data Pair { depth: Int, purity: Int }

// How far a blend's totals are on the wrong side of the frame's corner.
spec fn miss(mixed: Blend, corner: Blend, fault: Fault) -> Pair {
  deeper = mixed.total_depth - corner.total_depth
  Pair {
    depth: if fault == :too_deep { deeper } else { -deeper },
    purity: corner.total_purity - mixed.total_purity,
  }
}

spec fn cost(costs: Pair, missed: Pair) -> Int {
  costs.depth * missed.depth + costs.purity * missed.purity
}

// The costs at which two misses are as bad as each other.
spec fn across(a: Pair, b: Pair) -> Pair {
  Pair { depth: b.purity - a.purity, purity: a.depth - b.depth }
}

spec fn misses_least(
  held: [Pigment],
  best: Blend,
  corner: Blend,
  fault: Fault,
  costs: Pair,
) -> Bool {
  every other: Blend {
    if is_blend(held, best.grains, other) {
      cost(costs, miss(best, corner, fault)) <= cost(costs, miss(other, corner, fault))
    }
  }
}

// Ranking by this aim is ranking by the cost of the miss.
spec fn stands_for(aim: Aim, costs: Pair, fault: Fault) -> Bool {
  aim.depth == (if fault == :too_deep { costs.depth } else { -costs.depth })
    and aim.purity == -costs.purity
}

proof fn rank_is_cost(aim: Aim, costs: Pair, mixed: Blend, corner: Blend, fault: Fault) {
  require stands_for(aim, costs, fault)
  claim total_of(aim, whole(mixed)) - total_of(aim, whole(corner))
    == cost(costs, miss(mixed, corner, fault))
}

proof fn lowest_misses_least(
  held: [Pigment],
  aim: Aim,
  costs: Pair,
  best: Blend,
  corner: Blend,
  fault: Fault,
) {
  require stands_for(aim, costs, fault) and ranks_lowest(held, best, aim)
  claim misses_least(held, best, corner, fault, costs)
}

proof fn every_blend_misses(
  held: [Pigment],
  best: Blend,
  corner: Blend,
  fault: Fault,
  costs: Pair,
) {
  require costs.depth >= 0 and costs.purity >= 0 and misses_least(held, best, corner, fault, costs)
  require cost(costs, miss(best, corner, fault)) > 0
  claim every other: Blend {
    if is_blend(held, best.grains, other) {
      miss(other, corner, fault).depth > 0 or miss(other, corner, fault).purity > 0
    }
  }
}

// Each end of the line was the least miss at some costs, so a miss that beats both lies between
// them.
proof fn the_line_shortens(a: Pair, b: Pair, c: Pair, a_costs: Pair, b_costs: Pair) {
  require b.depth <= 0 < a.depth and a.purity <= 0
  require cost(across(a, b), c) <= 0 < cost(across(a, b), a)
  require a_costs.depth >= 0
    and a_costs.purity > 0
    and cost(a_costs, a) <= min(cost(a_costs, b), cost(a_costs, c))
  require b_costs.depth > 0
    and b_costs.purity >= 0
    and cost(b_costs, b) <= min(cost(b_costs, a), cost(b_costs, c))
  claim b.depth <= c.depth < a.depth and a.purity <= c.purity < b.purity
  claim c.depth <= 0 or c.purity <= 0

  line = across(a, b)
  moves_inward(
    a_costs.depth,
    a_costs.purity,
    line.depth,
    line.purity,
    c.depth - a.depth,
    c.purity - a.purity,
  )
  moves_inward(
    b_costs.purity,
    b_costs.depth,
    line.purity,
    line.depth,
    c.purity - b.purity,
    c.depth - b.depth,
  )
}

// The new costs weigh x more heavily than the old. So a move that pays only now must trade y for x.
proof fn moves_inward(old_x: Int, old_y: Int, new_x: Int, new_y: Int, x: Int, y: Int) {
  require old_x >= 0 and old_y > 0 and new_y > 0 and old_x * new_y <= old_y * new_x
  require old_x * x + old_y * y >= 0 and new_x * x + new_y * y < 0
  claim x < 0 and y >= 0

  // This is new_y times the old cost.
  prove new_y * (old_x * x + old_y * y) >= 0

  // Taking that from old_y times the new cost leaves only x.
  prove (old_y * new_x - old_x * new_y) * x < 0
}

// The mixture that has just the corner's depth is pure enough.
proof fn a_mixture_fills(
  terms: Terms,
  held: [Pigment],
  fault: Fault,
  corner: Blend,
  pure: Blend,
  gray: Blend,
) {
  spec a = miss(pure, corner, fault)
  spec b = miss(gray, corner, fault)

  require meets(corner, terms)
  require is_blend(held, terms.grains, pure) and is_blend(held, terms.grains, gray)
  require b.depth <= 0 < a.depth and cost(across(a, b), a) <= 0

  claim any mixed: Split { can_make(held, mixed) and fills(mixed, terms) }

  split.can_make_mixture(held, whole(pure), -b.depth, whole(gray), a.depth)
  stirred = split.mixture(whole(pure), -b.depth, whole(gray), a.depth)
  prove stirred.pieces == terms.grains * stirred.cuts
  prove stirred.total_depth == corner.total_depth * stirred.cuts
  prove stirred.total_purity >= corner.total_purity * stirred.cuts
  prove fills(stirred, terms)
}
