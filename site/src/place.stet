// Which room the player is in, and which job they're blending for.
import ./game
import ./rules/jobs { Job }

pub table Room | title: Str {
  workshop     | "Workshop"
  blending     | "Blending"
  outfitter    | "Outfitter"
  ledger       | "Ledger"
  chapel       | "Chapel"
}

var entered = Room.workshop
var picked: Job? = none

// The shop closes when the chapel is finished, so that the final fortune and day stand.
pub live rooms = if game.now.is_finished() {
  [Room.chapel, Room.ledger].list()
} else {
  Room.all.list()
}

pub live room = if @rooms.has(@entered) { @entered } else { Room.chapel }

pub live open_jobs = jobs.open(game.now)

// Once the job that was picked is done or gone, the oldest open order takes its place.
pub live job = @open_jobs.first_where(open => open == @picked) else @open_jobs.first()

pub fn enter(next: Room) {
  @entered = next

  // On a phone, the cards and the wall are a screen away from the rooms that they open.
  Window.scroll_into_view("rooms-top")
}

pub fn blend_for(chosen: Job) {
  @picked = chosen
  enter(:blending)
}
