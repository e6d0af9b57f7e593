// What the town commissions, what that pays, and how each commission stands.
import json { Json }
import random
import ./judging { Painter, Part, Terms }
import ./pigment { Blend }

pub const days_allowed = 8
pub const most_steps_tipped = 4

// The works are offered in this sequence.
pub table Work | title: Str {
  inn_sign     | "the inn's sign"
  banner       | "the dyers' banner"
  chest        | "a wedding chest"
  shrine       | "the corner shrine"
  tray         | "a birth tray"
  book         | "a book of hours"
  shield       | "a pageant shield"
}

pub Work is Json

pub data Commission is Json { key work: Work, terms: Terms, offered_on: Size }
  where 100 <= terms.grains <= 200 and 35 <= terms.depth <= 70 and 35 <= terms.purity <= 65

// The stalls have the seed's streams from 0 up, so the town takes those below.
pub fn draw(seed: Int, work: Work, day: Size) -> Commission {
  claim result.work == work and result.offered_on == day

  var rng = random.stream(seed, -1 - Int(work))
  terms = Terms {
    painter: Painter.all[rng.below(Painter.all.size)],
    part: Part.all[rng.below(Part.all.size)],
    grains: rng.between(100, 200),
    depth: rng.between(35, 70),
    purity: rng.between(35, 65),
  }

  Commission { work, terms, offered_on: day }
}

pub fn Commission.due_day(self) -> Int {
  claim result == @offered_on + 8

  @offered_on + days_allowed
}

pub fn Commission.fee(self) -> Size {
  claim result * 100 <= @terms.grains * (@terms.depth + @terms.purity) < (result + 1) * 100
  claim 70 <= result <= 270

  @terms.grains * (@terms.depth + @terms.purity) / 100
}

pub fn Commission.advance(self) -> Size {
  claim result * 3 <= @fee() < (result + 1) * 3

  @fee() / 3
}

pub fn Commission.forfeit(self) -> Size {
  claim result == 2 * @advance() and result > @advance()

  2 * @advance()
}

// What's paid on delivery, since the advance has been paid already.
pub fn Commission.payment(self, blend: Blend) -> Size {
  require @terms.accepts(blend)
  claim @advance() + result == @fee() + min(@terms.steps_seen(blend), 4) * (@fee() / 20)

  // However fine the blend, the tips never come to more than a fifth of the fee.
  claim @fee() <= @advance() + result <= @fee() + @fee() / 5

  steps = min(@terms.steps_seen(blend), most_steps_tipped)
  @fee() - @advance() + steps * judging.tip_per_step(@fee())
}

// What the player has done about a commission.
pub type Stage = unanswered | declined | accepted | delivered(Blend)
pub Stage is Json

pub data Deal is Json { commission: Commission, stage: Stage }

pub fn Deal.grains_delivered(self) -> Size {
  if @stage is :delivered(blend) { blend.grains } else { 0 }
}

// This is worked out from the day, and isn't saved, so no move can forget to end a deal.
pub type Standing = on_offer | gone | promised | kept | broken

pub fn Deal.standing(self, day: Size, is_chapel_finished: Bool) -> Standing {
  match @stage {
    :unanswered if day <= @commission.offered_on and not is_chapel_finished => :on_offer
    :unanswered | :declined => :gone
    :accepted if day <= @commission.due_day() and not is_chapel_finished => :promised
    :accepted => :broken
    :delivered(_) => :kept
  }
}

// An offer is answered once, and a promise ends once.
pub spec fn may_become(was: Standing, now: Standing) -> Bool {
  now == was
    or (was == :on_offer and now is :promised | :gone)
    or (was == :promised and now is :kept | :broken)
}
