// What the painters order for the chapel, and what they pay.
import json { Json }
import ./pigment { Blend, Percent }
import ./judging { Painter, Part, Terms }

pub table Picture | title: Str              | painter: Painter {
  shepherd        | "The Good Shepherd"     | :bartolo
  noah            | "Noah and the Dove"     | :nanni
  jonah           | "Jonah and the Whale"   | :taddeo
  flight          | "The Flight into Egypt" | :lucia
  kings           | "The Three Kings"       | :taddeo
  annunciation    | "The Annunciation"      | :caterina
  vault           | "The Vault of Stars"    | :bartolo
  madonna         | "The Madonna"           | :caterina
}

// The orders arrive in this sequence. Fees are in soldi.
pub table Order | picture: Picture | part: Part | grains: Size | depth: Percent | purity: Percent
    | fee: Size {
  shepherd_sky      | :shepherd     | :sky  | 50  | 45 | 35 | 40
  shepherd_robe     | :shepherd     | :robe | 25  | 50 | 48 | 40
  noah_sky          | :noah         | :sky  | 60  | 35 | 45 | 80
  noah_robe         | :noah         | :robe | 30  | 58 | 58 | 100
  jonah_sky         | :jonah        | :sky  | 70  | 42 | 55 | 120
  jonah_robe        | :jonah        | :robe | 40  | 68 | 66 | 160
  flight_sky        | :flight       | :sky  | 90  | 50 | 64 | 220
  flight_robe       | :flight       | :robe | 45  | 74 | 76 | 260
  kings_sky         | :kings        | :sky  | 100 | 72 | 68 | 320
  annunciation_sky  | :annunciation | :sky  | 80  | 46 | 80 | 340
  kings_robe        | :kings        | :robe | 55  | 82 | 84 | 400
  vault_sky         | :vault        | :sky  | 240 | 80 | 65 | 560
  annunciation_robe | :annunciation | :robe | 60  | 86 | 88 | 520
  madonna_robe      | :madonna      | :robe | 90  | 91 | 93 | 1000
}

pub Order is Json

pub fn Order.terms(self) -> Terms {
  claim result.painter == @picture.painter and result.part == @part
  claim (result.grains, result.depth, result.purity) == (@grains, @depth, @purity)

  Terms { painter: @picture.painter, part: @part, grains: @grains, depth: @depth, purity: @purity }
}

claim every order: Order {
  order.grains > 0 and 0 < order.terms().least_depth() < order.terms().most_depth() <= 100
}

// Each order has its own place on the wall, so no blue is painted over another.
claim every one: Order {
  every other: Order {
    one == other or (one.picture, one.part) != (other.picture, other.part)
  }
}

pub fn Order.payment(self, blend: Blend) -> Size {
  require @terms().accepts(blend)
  claim result >= @fee

  // A painter tips when the difference is one that they can see, and only then.
  spec looks_purer = blend.total_purity >= (@purity + @picture.painter.eye) * @grains
  spec looks_deeper = blend.total_depth >= (@depth + @picture.painter.eye) * @grains
  claim (result > @fee) == (looks_purer or (@part == :robe and looks_deeper))

  @fee + @terms().steps_seen(blend) * judging.tip_per_step(@fee)
}
