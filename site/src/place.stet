// Which room the player is in, and which order they're blending for.
import ./game
import ./rules/orders { Order }

pub table Room | title: Str {
  workshop     | "Workshop"
  blending     | "Blending"
  outfitter    | "Outfitter"
  ledger       | "Ledger"
}

pub var room = Room.workshop
var picked: Order? = none

// Once the order that was picked has been filled, the oldest open one takes its place.
pub live order =
  game.now.open_orders().first_where(open => open == @picked) else game.now.open_orders().first()

pub fn enter(next: Room) { @room = next }

pub fn blend_for(chosen: Order) {
  (@room, @picked) = (:blending, chosen)

  // On a phone, the cards are a screen away from the room that they open.
  Window.scroll_into_view("rooms-top")
}
