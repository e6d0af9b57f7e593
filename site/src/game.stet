// The game in progress, which is saved in the browser after every move.
import storage
import widgets/dialog
import widgets/toasts
import ./rules/commissions { Commission }
import ./rules/jobs { Job }
import ./rules/pigment { Blend }
import ./rules/shelf { Jar, Scoop }
import ./rules/shop { Refusal, Shop }
import ./rules/stones { Outside }
import ./rules/tools { Tool }
import ./rules/warnings { RiskyMove }
import ./words

fn new_seed() -> Int { Random.below(1_000_000_000) }

// What's shown while nothing readable is saved. It's the one new game that needs no yes.
fn unsaved_game(seed: Int) -> Shop { Shop(seed) }

var first_seed = new_seed()
live saved = storage.slot("shop", unsaved_game(@first_seed))

pub live now = @saved.value
pub live was_save_unreadable = @saved.is_unreadable

// The blend that was just sold, for as long as its picture is being shown.
pub var unveiled: (Job, Blend)? = none

// The offers that this tab has yet to put to the player: those that its own sales bring, and any
// that were waiting when it loaded. Another tab's sale doesn't interrupt it.
var to_announce = @now.commissions(:on_offer)

pub live announced = @now.commissions(:on_offer).first_where(offer => @to_announce.has(offer))

// A move that would be refused has its button disabled, but another tab may have moved first.
fn explain(refusal: Refusal) { toasts.show(refusal.reason) }

// `asked` is the game as it was when the player agreed to break a promise, if they had to.
fn make(move: RiskyMove, asked: Shop?) {
  known = @now.commissions(:on_offer)
  @saved.change(it => match asked {
    some(seen) => warnings.make_as_agreed(edit it, move, seen)
    none => warnings.make_unasked(edit it, move)
  }) catch refusal {
    return explain(refusal)
  }

  if move is :sell(order, _) and @now.sale_of(order) is some(sale) {
    @unveiled = (Job.chapel(order), sale.jar)
    @to_announce = @now.commissions(:on_offer).filter(offer => not known.has(offer))
  }
}

action attempt(move: RiskyMove) {
  skip if running

  asked = copy @now
  at_stake = warnings.broken_by(asked, move)
  if at_stake.is_empty() { return make(move, none) }

  is_sure = await dialog.confirm(
    if at_stake.size == 1 { "Break your promise?" } else { "Break {at_stake.size} promises?" },
    detail: words.warning(at_stake, is_last_sale: move is :sell(_, _)),
    accept: "Break my word",
    decline: "Go back",
    is_destructive: true,
  )
  if is_sure { make(move, asked) }
}

pub fn buy_stone(chosen: Outside) { attempt(:buy_stone(chosen)) }
pub fn wait_for_stones() { attempt(:wait_for_stones) }
pub fn wash() { attempt(:wash) }

fn deliver(promise: Commission, scoops: [Scoop]) {
  blend = @saved.change(it => it.deliver(promise, scoops)) catch refusal { return explain(refusal) }
  @unveiled = (Job.town(promise), blend)
}

pub fn sell(job: Job, scoops: [Scoop]) {
  match job {
    :chapel(order) => attempt(:sell(order, scoops))
    :town(promise) => deliver(promise, scoops)
  }
}

pub fn grind() { @saved.change(it => it.grind()) }
pub fn knead() { @saved.change(it => it.knead()) }
pub fn clear_bench() { @saved.change(it => it.clear_bench()) }

pub fn sell_off(chosen: Jar) {
  @saved.change(it => it.sell_off(chosen)) catch refusal { explain(refusal) }
}

pub fn end_unveiling() { @unveiled = none }

pub fn put_aside(offer: Commission) { @to_announce.retain(other => other != offer) }

pub fn accept(offer: Commission) {
  @saved.change(it => it.accept(offer)) catch refusal { explain(refusal) }
}

pub fn decline(offer: Commission) {
  @saved.change(it => it.decline(offer)) catch refusal { explain(refusal) }
}

pub fn buy_tool(tool: Tool) {
  @saved.change(it => it.buy_tool(tool)) catch refusal { explain(refusal) }
}

// It takes the game as it was when the player was asked, and returns false if that has changed.
pub fn start_over(given_up: Shop) -> Bool {
  if @now != given_up {
    toasts.show("The game has moved on in another tab, so it has been kept.")
    return false
  }

  @saved.set(Shop(new_seed()))
  true
}
