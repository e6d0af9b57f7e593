// The workshop shows whichever step the stone on the bench has reached.
import ../game
import ./grinding { Grinding }
import ./stall { Stall }
import ./washing { WashingOut }

pub view Workshop() {
  if game.now.batch is some(batch) {
    if batch.is_kneaded { <WashingOut batch={batch}/> } else { <Grinding batch={batch}/> }
  } else {
    <Stall/>
  }
}
