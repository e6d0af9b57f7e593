// The painters, and how they judge a blend against the terms that they've stated.
import json { Json }
import ./pigment { Blend, Percent }

// The least difference in depth or purity that a painter can see.
pub type Eye = Int where 1 <= it <= 100

pub table Painter | title: Str      | eye: Eye {
  bartolo         | "Fra Bartolo"   | 15
  nanni           | "Young Nanni"   | 10
  taddeo          | "Master Taddeo" | 6
  lucia           | "Monna Lucia"   | 4
  caterina        | "Suor Caterina" | 2
}

pub Painter is Json

pub type Part = sky | robe
pub Part is Json

// There's always some depth to spare, and all of it is on the chart.
pub data Terms is Json {
  painter: Painter,
  part: Part,
  grains: Size,
  depth: Percent,
  purity: Percent,
}
  where grains > 0
    and if part == :sky { painter.eye < depth <= 100 - painter.eye } else { 0 < depth < 100 }

pub fn Terms.eye(self) -> Eye { @painter.eye }

// A sky has to match as closely as its painter can see, but a robe can't be too deep.
pub fn Terms.least_depth(self) -> Int {
  if @part == :sky { @depth - @eye() } else { @depth }
}

pub fn Terms.most_depth(self) -> Int {
  if @part == :sky { @depth + @eye() } else { 100 }
}

pub type Fault = wrong_weight | too_pale | too_deep | too_gray

pub fn Terms.finds(self, fault: Fault, blend: Blend) -> Bool {
  match fault {
    :wrong_weight => blend.grains != @grains
    :too_pale => blend.total_depth < @least_depth() * blend.grains
    :too_deep => blend.total_depth > @most_depth() * blend.grains
    :too_gray => blend.total_purity < @purity * blend.grains
  }
}

// What the terms ask of the blend's exact averages.
pub spec fn meets(blend: Blend, terms: Terms) -> Bool {
  blend.grains == terms.grains
    and terms.least_depth() * terms.grains <= blend.total_depth <= terms.most_depth() * terms.grains
    and terms.purity * terms.grains <= blend.total_purity
}

pub fn Terms.accepts(self, blend: Blend) -> Bool {
  claim result == meets(blend, self)

  // This reads the fields directly, so a slip in the helpers above can't change it too.
  spec off_by = blend.total_depth - @depth * @grains
  spec leeway = @painter.eye * @grains
  spec has_depth = if @part == :sky {
    -leeway <= off_by <= leeway
  } else {
    off_by >= 0 and blend.total_depth <= 100 * @grains
  }

  claim result
    == (blend.grains == @grains and has_depth and blend.total_purity >= @purity * @grains)

  not Fault.all.any(fault => @finds(fault, blend))
}

// How many steps better than the terms the blend looks to its painter. Only a robe gains by depth.
pub fn Terms.steps_seen(self, blend: Blend) -> Size {
  require @accepts(blend)

  step = @eye() * @grains
  purer = (blend.total_purity - @purity * @grains) / step
  if @part == :sky { return purer }
  purer + (blend.total_depth - @depth * @grains) / step
}

pub fn tip_per_step(fee: Size) -> Size { fee / 20 }
