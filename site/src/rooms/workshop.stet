// The workshop shows whichever step the stone on the bench has reached.
import ../game
import ./stall { Stall }

pub view Workshop() {
  if game.now.batch is some(batch) {
    <h2>{batch.powder.stone.outside.source.title}</h2>
  } else {
    <Stall/>
  }
}
