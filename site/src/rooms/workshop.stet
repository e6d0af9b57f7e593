// The workshop shows whichever step the stone on the bench has reached.
import ../game
import ./grinding { Grinding }
import ./stall { Stall }
import ./washing { WashingOut }

pub view Workshop() {
  if game.now.batch is some(work) {
    if work.is_kneaded { <WashingOut work={work}/> } else { <Grinding work={work}/> }
  } else {
    <Stall/>
  }
}
