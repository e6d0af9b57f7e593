// The painters, what they order for the chapel, and how they judge a jar.
import json { Json }
import ./pigment { Blend, Percent }

// The least difference in depth or purity that a painter can see.
pub type Eye = Int where 1 <= it <= 100

pub table Painter | title: Str      | eye: Eye {
  bartolo         | "Fra Bartolo"   | 15
  nanni           | "Young Nanni"   | 10
  taddeo          | "Master Taddeo" | 6
  lucia           | "Monna Lucia"   | 4
  caterina        | "Suor Caterina" | 2
}

pub table Picture | title: Str              | painter: Painter {
  shepherd        | "The Good Shepherd"     | :bartolo
  noah            | "Noah and the Dove"     | :nanni
  jonah           | "Jonah and the Whale"   | :taddeo
  flight          | "The Flight into Egypt" | :lucia
  kings           | "The Three Kings"       | :taddeo
  annunciation    | "The Annunciation"      | :caterina
  vault           | "The Vault of Stars"    | :bartolo
  madonna         | "The Madonna"           | :caterina
}

pub type Part = sky | robe

// The orders arrive in this sequence. Fees are in soldi.
pub table Order | picture: Picture | part: Part | grains: Size | depth: Percent | purity: Percent
    | fee: Size {
  shepherd_sky      | :shepherd     | :sky  | 50  | 45 | 35 | 40
  shepherd_robe     | :shepherd     | :robe | 25  | 50 | 48 | 40
  noah_sky          | :noah         | :sky  | 60  | 35 | 45 | 80
  noah_robe         | :noah         | :robe | 30  | 58 | 58 | 100
  jonah_sky         | :jonah        | :sky  | 70  | 42 | 55 | 120
  jonah_robe        | :jonah        | :robe | 40  | 68 | 66 | 160
  flight_sky        | :flight       | :sky  | 90  | 50 | 64 | 220
  flight_robe       | :flight       | :robe | 45  | 74 | 76 | 260
  kings_sky         | :kings        | :sky  | 100 | 72 | 68 | 320
  annunciation_sky  | :annunciation | :sky  | 80  | 46 | 80 | 340
  kings_robe        | :kings        | :robe | 55  | 82 | 84 | 400
  vault_sky         | :vault        | :sky  | 240 | 80 | 65 | 560
  annunciation_robe | :annunciation | :robe | 60  | 86 | 88 | 520
  madonna_robe      | :madonna      | :robe | 90  | 91 | 93 | 1000
}

pub Order is Json

pub fn Order.eye(self) -> Eye { @picture.painter.eye }

// A sky has to match as closely as its painter can see, but a robe can't be too deep.
pub fn Order.least_depth(self) -> Int {
  if @part == :sky { @depth - @eye() } else { @depth }
}

pub fn Order.most_depth(self) -> Int {
  if @part == :sky { @depth + @eye() } else { 100 }
}

claim every order: Order {
  order.grains > 0 and 0 < order.least_depth() < order.most_depth() <= 100
}

// Each order has its own place on the wall, so no blue is painted over another.
claim every one: Order {
  every other: Order {
    one == other or (one.picture, one.part) != (other.picture, other.part)
  }
}

pub type Fault = wrong_weight | too_pale | too_deep | too_gray

pub fn Order.finds(self, fault: Fault, jar: Blend) -> Bool {
  match fault {
    :wrong_weight => jar.grains != @grains
    :too_pale => jar.total_depth < @least_depth() * jar.grains
    :too_deep => jar.total_depth > @most_depth() * jar.grains
    :too_gray => jar.total_purity < @purity * jar.grains
  }
}

// What the order states, in terms of the jar's exact averages.
pub spec fn meets(jar: Blend, order: Order) -> Bool {
  jar.grains == order.grains
    and order.least_depth() * order.grains <= jar.total_depth <= order.most_depth() * order.grains
    and order.purity * order.grains <= jar.total_purity
}

pub fn Order.accepts(self, jar: Blend) -> Bool {
  claim result == meets(jar, self)

  // This reads the tables directly, so a slip in the helpers above can't change it too.
  spec off_by = jar.total_depth - @depth * @grains
  spec leeway = @picture.painter.eye * @grains
  spec has_depth = if @part == :sky {
    -leeway <= off_by <= leeway
  } else {
    off_by >= 0 and jar.total_depth <= 100 * @grains
  }

  claim result == (jar.grains == @grains and has_depth and jar.total_purity >= @purity * @grains)

  not Fault.all.any(fault => @finds(fault, jar))
}

// How many steps better than the order the jar looks to its painter. Only a robe gains by depth.
pub fn Order.steps_seen(self, jar: Blend) -> Size {
  require @accepts(jar)

  step = @eye() * @grains
  purer = (jar.total_purity - @purity * @grains) / step
  if @part == :sky { return purer }
  purer + (jar.total_depth - @depth * @grains) / step
}

pub fn Order.tip_per_step(self) -> Size { @fee / 20 }

pub fn Order.payment(self, jar: Blend) -> Size {
  require @accepts(jar)
  claim result >= @fee

  // A painter tips when the difference is one that they can see, and only then.
  spec looks_purer = jar.total_purity >= (@purity + @picture.painter.eye) * @grains
  spec looks_deeper = jar.total_depth >= (@depth + @picture.painter.eye) * @grains
  claim (result > @fee) == (looks_purer or (@part == :robe and looks_deeper))

  @fee + @steps_seen(jar) * @tip_per_step()
}
