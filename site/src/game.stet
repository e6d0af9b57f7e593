// The game in progress, which is saved in the browser after every move.
import storage
import ./rules/shop { Shop }

var first_seed = Random.below(1_000_000_000)
live saved = storage.slot("shop", Shop(@first_seed))

pub live now = @saved.value
