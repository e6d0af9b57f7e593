// Washing, where the choice is how many grades to draw before the dough is thrown out.
import ../art/basin { Basin }
import ../game
import ../rules/batch { Batch }
import ../words
import ./grinding { Prospects }

fn advice(batch: Batch, is_shelf_full: Bool) -> Text {
  washing = batch.next_washing() else return "The dough has no blue left to give."
  if is_shelf_full {
    return "The shelf is full. Fill an order, or sell a jar to the apothecary."
  }

  next = batch.powder.yield_of(washing)
  "The {words.ordinal(washing)} washing will give {words.grains(next.grains)} of depth {next.depth} and purity {next.purity}."
}

pub view WashingOut(batch: Batch) {
  can_wash = batch.has_blue_left() and not game.now.is_shelf_full()

  <header>
    <h2>"Wash out the blue"</h2>
    <p>
      "The powder is kneaded into wax. Each washing takes a day and fills a jar, and each is grayer than the last."
    </p>
  </header>
  <div class="halves">
    <div>
      <Basin batch={batch} class="scene" on.click={if can_wash { game.wash() }}/>
      <dl class="readings">
        <div><dt>"The stone"</dt><dd>{words.grains(batch.powder.stone.outside.grains)}</dd></div>
        <div><dt>"In the dough"</dt><dd>"{batch.left}"</dd></div>
        <div><dt>"Pigment"</dt><dd>"{batch.pigment}"</dd></div>
        <div><dt>"Sifted out"</dt><dd>"{batch.waste}"</dd></div>
      </dl>
    </div>
    <figure>
      <Prospects powder={batch.powder} washings_done={batch.washings}/>
      <figcaption>
        "A gray jar can still be worth its day, since it stretches a fine one in a blend."
      </figcaption>
    </figure>
  </div>
  <footer class="row">
    <button class="primary" autofocus disabled={not can_wash} on.click={game.wash()}>
      "Wash the dough"
    </button>
    <p role="status" class="advice">{advice(batch, game.now.is_shelf_full())}</p>
    <button
      autofocus={not batch.has_blue_left()}
      disabled={batch.washings == 0 and batch.has_blue_left()}
      on.click={game.clear_bench()}
    >
      "Throw out the rest"
    </button>
  </footer>
}
