// Where a shade falls on the chart. A lens stretches the part around a small frame, and squeezes
// the rest, so every jar stays on the chart and on its own side of each edge.
import ../rules/judging { Terms }

// In the chart's units, this is room for three dots side by side.
const least_side = 72.0

// In tenths of a point, as shades are. It shows a near miss as large as a near hit.
const margin = 30

// The band from `low` to `high` gets an extra `share` of the axis.
data Scale { length: F64, low: Int = 0, high: Int = 1000, share: F64 = 0.0 }

fn Scale.place(self, tenths: Int) -> F64 {
  even = F64(tenths) * @length / 1000.0
  banded = F64(tenths.clamp(@low, @high) - @low) * @length / F64(@high - @low)
  even + (banded - even) * @share
}

fn Scale.around(self, from: Int, to: Int) -> Scale {
  side = @place(to) - @place(from)
  if side >= least_side { return self }
  (low, high) = (max(0, from - margin), min(1000, to + margin))
  widest = F64(to - from) * @length / F64(high - low)
  Scale { length: @length, low, high, share: (least_side - side) / (widest - side) }
}

pub type Lens { across: Scale, down: Scale }

pub const plain = Lens { across: Scale { length: 360.0 }, down: Scale { length: 250.0 } }

pub fn around(terms: Terms) -> Lens {
  Lens {
    across: plain.across.around(terms.least_depth() * 10, terms.most_depth() * 10),
    down: plain.down.around(0, 1000 - terms.purity * 10),
  }
}

pub fn Lens.x(self, depth: Int) -> F64 { @across.place(depth) }
pub fn Lens.y(self, purity: Int) -> F64 { @down.place(1000 - purity) }
