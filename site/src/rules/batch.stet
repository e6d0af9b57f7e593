// One stone on its way through the workshop. It's ground, sifted and kneaded into a wax dough, and
// then the blue is washed out of that.
import json { Json }
import ./pigment { Percent, Pigment }
import ./stones { Stone }

// `catches` is the share of a stone's gray rock that the sieve keeps out of the dough.
pub table Sieve | catches: Percent {
  fingers       | 0
  horsehair     | 25
  linen         | 50
  silk          | 75
}

pub Sieve is Json

pub const most_turns = 10
pub type Turns = Int where 0 <= it <= most_turns

// The share of the blue that's free after each number of turns.
const freed_share: [Percent] = [0, 22, 40, 55, 67, 77, 85, 91, 95, 98, 100]

// The share of the depth that's left, by the number of turns beyond the stone's hardness.
const kept_depth: [Percent] = [100, 97, 90, 80, 68, 57, 48, 41]

// Each washing draws a share of the free pigment. Its depth and purity are shares of the first's.
pub table Washing | title: Str    | share: Percent | depth: Percent | purity: Percent {
  first           | "First blue"  | 30             | 100            | 100
  second          | "Second blue" | 25             | 92             | 84
  third           | "Third blue"  | 20             | 82             | 66
  fourth          | "Smoke blue"  | 15             | 68             | 46
  fifth           | "Ash"         | 10             | 52             | 24
}

pub Washing is Json

// A stone that has been ground, and the sieve that it goes through.
pub data Powder is Json { stone: Stone, turns: Turns, sieve: Sieve }

fn Powder.blue(self) -> Size { @stone.outside.grains * @stone.heart.richness / 100 }

pub fn Powder.freed(self) -> Size { @blue() * freed_share[@turns] / 100 }

pub fn Powder.siftings(self) -> Size { (@stone.outside.grains - @blue()) * @sieve.catches / 100 }

pub fn Powder.depth(self) -> Percent {
  @stone.heart.depth * kept_depth[max(0, @turns - @stone.heart.hardness)] / 100
}

// The wax holds back three tenths of the gray that gets past the sieve.
fn Powder.purity(self) -> Percent {
  claim result >= 30

  gray = (100 - @stone.heart.richness) * (100 - @sieve.catches) / 100
  100 - gray * 7 / 10
}

pub fn Powder.yield_of(self, washing: Washing) -> Pigment {
  Pigment {
    grains: @freed() * washing.share / 100,
    depth: @depth() * washing.depth / 100,
    purity: @purity() * washing.purity / 100,
  }
}

pub proof fn each_washing_is_grayer(powder: Powder, earlier: Washing, later: Washing) {
  require Int(earlier) < Int(later)
  claim powder.yield_of(later).purity < powder.yield_of(earlier).purity
}

// A finer sieve costs no pigment or depth, and never grays a jar. It does purify the first, unless
// the stone is so rich that the gain is rounded away.
pub proof fn a_finer_sieve_purifies(powder: Powder, sieve: Sieve, washing: Washing) {
  require powder.sieve.catches < sieve.catches

  spec was = powder.yield_of(washing)
  spec now = Powder { ..powder, sieve }.yield_of(washing)
  claim (now.grains, now.depth) == (was.grains, was.depth) and now.purity >= was.purity
  claim if washing == :first and powder.stone.heart.richness <= 90 { now.purity > was.purity }
}

pub proof fn grinding_frees_and_pales(coarse: Powder, turns: Turns) {
  require coarse.turns <= turns
  claim Powder { ..coarse, turns }.freed() >= coarse.freed()
  claim Powder { ..coarse, turns }.depth() <= coarse.depth()

  // The same goes for each jar that the powder would give.
  claim every washing: Washing {
    Powder { ..coarse, turns }.yield_of(washing).grains >= coarse.yield_of(washing).grains
      and Powder { ..coarse, turns }.yield_of(washing).depth <= coarse.yield_of(washing).depth
  }
}

// Grinding does make a difference. The color holds at first, and in the end all the blue is free,
// but paler.
pub proof fn grinding_pales_in_the_end(powder: Powder) {
  spec heart = powder.stone.heart
  claim if powder.turns == 0 { powder.freed() == 0 }
  claim if powder.turns <= heart.hardness { powder.depth() == heart.depth }
  claim if powder.turns > heart.hardness and heart.depth > 0 { powder.depth() < heart.depth }
  claim if powder.turns == most_turns {
    powder.freed() == powder.stone.outside.grains * heart.richness / 100
  }
}

// `left` is what's still in the mortar or the dough.
pub type Batch {
  pub readonly powder: Powder,
  pub readonly is_kneaded: Bool = false,
  pub readonly washings: Size = 0,
  pub readonly left: Size,
  pub readonly pigment: Size = 0,
  pub readonly waste: Size = 0,
}
  claim @left + @pigment + @waste == @powder.stone.outside.grains
  // These two keep the sieve and the washings from taking more than is there.
  claim if @is_kneaded { @waste == @powder.siftings() } else { @waste == 0 and @washings == 0 }
  claim @pigment * 100 <= @powder.freed() * share_drawn(@washings)
  // It stays the same stone, and once it's kneaded, every washing is of the same powder.
  claim every method { @powder.stone == old @powder.stone }
  claim every method {
    if old @is_kneaded {
      @is_kneaded and @powder == old @powder and @washings >= old @washings
    }
  }

spec fn share_drawn(washings: Int) -> Int {
  Washing.all.sum(washing => if Int(washing) < washings { washing.share } else { 0 })
}

pub Batch is Json

pub fn Batch.new(stone: Stone, sieve: Sieve) -> Batch {
  Batch { powder: Powder { stone, turns: 0, sieve }, left: stone.outside.grains }
}

// A new sieve comes too late for powder that's already in the dough.
pub fn Batch.use_sieve(edit self, sieve: Sieve) {
  claim @powder.sieve == if @is_kneaded { old @powder.sieve } else { sieve }
  claim identical(self, Batch {
    ..old self,
    powder: Powder { ..old @powder, sieve: @powder.sieve },
  })

  if not @is_kneaded { @powder.sieve = sieve }
}

pub fn Batch.can_grind(self) -> Bool { not @is_kneaded and @powder.turns < most_turns }

// A stone in the mortar gets one more turn, up to the limit, and nothing else changes.
pub spec fn is_ground_from(now: Batch, was: Batch) -> Bool {
  turns = if was.is_kneaded { was.powder.turns } else { min(was.powder.turns + 1, most_turns) }
  now.powder.turns == turns
    and (now.powder.stone, now.powder.sieve) == (was.powder.stone, was.powder.sieve)
    and (now.is_kneaded, now.washings) == (was.is_kneaded, was.washings)
    and (now.left, now.pigment, now.waste) == (was.left, was.pigment, was.waste)
}

pub fn Batch.grind(edit self) {
  if @can_grind() { @powder.turns += 1 }
}

pub fn Batch.can_knead(self) -> Bool { not @is_kneaded and @powder.turns > 0 }

// Any powder that has had a turn can be kneaded. The type's claims say what the sieve takes out.
pub spec fn is_kneaded_from(now: Batch, was: Batch) -> Bool {
  now.is_kneaded == (was.is_kneaded or was.powder.turns > 0)
    and (now.powder, now.washings, now.pigment) == (was.powder, was.washings, was.pigment)
}

pub fn Batch.knead(edit self) {
  claim never panics

  if not @can_knead() { return }
  @is_kneaded = true
  @left -= @powder.siftings()
  @waste += @powder.siftings()
}

// The dough is spent after five washings, or sooner if the next wouldn't give a whole grain.
pub fn Batch.next_washing(self) -> Washing? {
  claim every next: Washing {
    (result == next)
      == (@is_kneaded and Int(next) == @washings and @powder.yield_of(next).grains > 0)
  }

  washing = try Washing.all.get(@washings)
  if @is_kneaded and @powder.yield_of(washing).grains > 0 { washing } else { none }
}

pub fn Batch.has_blue_left(self) -> Bool {
  // A dough is called spent only if none of the washings to come would give a grain.
  claim result
    == (not @is_kneaded or any later: Washing {
      Int(later) >= @washings and @powder.yield_of(later).grains > 0
    })

  not @is_kneaded or @next_washing() is not none
}

// This washing was the next one, and its yield has gone from the dough to the pigment.
pub spec fn is_washed_from(now: Batch, was: Batch, washing: Washing) -> Bool {
  drawn = was.powder.yield_of(washing).grains
  Int(washing) == was.washings
    and now.washings == was.washings + 1
    and now.pigment == was.pigment + drawn
    and now.left == was.left - drawn
    and (now.powder, now.is_kneaded, now.waste) == (was.powder, was.is_kneaded, was.waste)
}

pub fn Batch.wash(edit self) -> (Washing, Pigment)? {
  claim never panics

  washing = try @next_washing()
  drawn = @powder.yield_of(washing)
  @washings += 1
  @left -= drawn.grains
  @pigment += drawn.grains
  (washing, drawn)
}

// What became of a stone. Its whole weight is pigment or waste.
pub type Account { pub readonly stone: Stone, pub readonly pigment: Size, pub readonly waste: Size }
  claim @pigment + @waste == @stone.outside.grains

pub Account is Json

// Throws out whatever is left.
pub fn Batch.finish(self) -> Account {
  Account { stone: @powder.stone, pigment: @pigment, waste: @waste + @left }
}
