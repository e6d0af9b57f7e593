// The workshop shows whichever step the stone on the bench has reached.
import ../game
import ./grinding { Grinding }
import ./stall { Stall }

pub view Workshop() {
  if game.now.batch is some(batch) {
    <Grinding work={batch}/>
  } else {
    <Stall/>
  }
}
