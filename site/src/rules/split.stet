// The blends that could be made if grains could be split. Only proofs use them.
import ./orders { Order }
import ./pigment { Pigment }

// Each grain is cut into `cuts` equal pieces, and the totals are over the pieces that are taken.
pub spec data Split { cuts: Int, pieces: Int, total_depth: Int, total_purity: Int }

spec fn less(mixed: Split, pieces: Int, part: Pigment) -> Split {
  Split {
    cuts: mixed.cuts,
    pieces: mixed.pieces - pieces,
    total_depth: mixed.total_depth - pieces * part.depth,
    total_purity: mixed.total_purity - pieces * part.purity,
  }
}

// The blend is made of some of each pigment, from none of it to all of it.
pub spec fn can_make(held: [Pigment], mixed: Split) -> Bool {
  last = held.last() else {
    return mixed.cuts > 0 and mixed.pieces == 0 and mixed.total_depth == 0 and mixed.total_purity == 0
  }

  any pieces in 0..=last.grains * mixed.cuts { can_make(held[..held.size - 1], less(mixed, pieces, last)) }
}

pub spec fn fills(mixed: Split, order: Order) -> Bool {
  mixed.pieces == order.grains * mixed.cuts
    and order.least_depth() * mixed.pieces <= mixed.total_depth <= order.most_depth() * mixed.pieces
    and order.purity * mixed.pieces <= mixed.total_purity
}
