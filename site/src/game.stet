// The game in progress, which is saved in the browser after every move.
import storage
import widgets/toasts
import ./rules/orders { Order }
import ./rules/shelf { Jar, Scoop }
import ./rules/shop { Refusal, Sale, Shop }
import ./rules/stones { Outside }
import ./rules/tools { Tool }

fn new_seed() -> Int { Random.below(1_000_000_000) }

// What's shown while nothing readable is saved. It's the one new game that needs no yes.
fn unsaved_game(seed: Int) -> Shop { Shop(seed) }

var first_seed = new_seed()
live saved = storage.slot("shop", unsaved_game(@first_seed))

pub live now = @saved.value
pub live was_save_unreadable = @saved.is_unreadable

// The sale that was just made, for as long as its picture is being shown.
pub var unveiled: Sale? = none

// A move that would be refused has its button disabled, but another tab may have moved first.
fn explain(refusal: Refusal) { toasts.show(refusal.reason) }

pub fn buy_stone(chosen: Outside) {
  @saved.change(it => it.buy_stone(chosen)) catch refusal { explain(refusal) }
}

pub fn wait_for_stones() {
  @saved.change(it => it.wait_for_stones()) catch refusal { explain(refusal) }
}

pub fn grind() { @saved.change(it => it.grind()) }
pub fn knead() { @saved.change(it => it.knead()) }
pub fn clear_bench() { @saved.change(it => it.clear_bench()) }

pub fn wash() {
  @saved.change(it => it.wash()) catch refusal { explain(refusal) }
}

pub fn sell_off(chosen: Jar) {
  @saved.change(it => it.sell_off(chosen)) catch refusal { explain(refusal) }
}

pub fn sell(order: Order, scoops: [Scoop]) {
  @saved.change(it => it.sell(order, scoops)) catch refusal { return explain(refusal) }
  @unveiled = @now.sale_of(order)
}

pub fn end_unveiling() { @unveiled = none }

pub fn buy_tool(tool: Tool) {
  @saved.change(it => it.buy_tool(tool)) catch refusal { explain(refusal) }
}

// It takes the game as it was when the player was asked, and returns false if that has changed.
pub fn start_over(given_up: Shop) -> Bool {
  if @now != given_up {
    toasts.show("The game has moved on in another tab, so it has been kept.")
    return false
  }

  @saved.set(Shop(new_seed()))
  true
}
