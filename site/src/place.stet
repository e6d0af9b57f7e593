// Which room the player is in, and which order they're blending for.
import ./game
import ./rules/orders { Order }

pub table Room | title: Str {
  workshop     | "Workshop"
  blending     | "Blending"
  outfitter    | "Outfitter"
  ledger       | "Ledger"
  chapel       | "Chapel"
}

var entered = Room.workshop
var picked: Order? = none

// The shop closes when the chapel is finished, so that the final fortune and day stand.
pub live rooms = if game.now.is_finished() {
  [Room.chapel, Room.ledger].list()
} else {
  Room.all.list()
}

pub live room = if @rooms.has(@entered) { @entered } else { Room.chapel }

// Once the order that was picked has been filled, the oldest open one takes its place.
pub live order =
  game.now.open_orders().first_where(open => open == @picked) else game.now.open_orders().first()

pub fn enter(next: Room) {
  @entered = next

  // On a phone, the cards and the wall are a screen away from the rooms that they open.
  Window.scroll_into_view("rooms-top")
}

pub fn blend_for(chosen: Order) {
  @picked = chosen
  enter(:blending)
}
