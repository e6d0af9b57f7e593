// Washing, where the choice is how many grades to draw before the dough is thrown out.
import ../art/basin { Basin }
import ../game
import ../rules/batch { Batch }
import ../words
import ./grinding { Prospects }

fn advice(work: Batch, is_shelf_full: Bool) -> Text {
  washing = work.next_washing() else return "The dough has no blue left to give."
  if is_shelf_full {
    return "The shelf is full. Fill an order, or sell a jar to the apothecary."
  }

  next = work.powder.yield_of(washing)
  "The {words.ordinal(washing)} washing will give {words.grains(next.grains)} of depth {next.depth} and purity {next.purity}."
}

pub view WashingOut(work: Batch) {
  can_wash = work.next_washing() is not none and not game.now.is_shelf_full()

  <header>
    <h2>"Wash out the blue"</h2>
    <p>
      "The powder is kneaded into wax. Each washing takes a day and fills a jar, and each is grayer than the last."
    </p>
  </header>
  <div class="halves">
    <div>
      <Basin work={work} class="scene" on.click={if can_wash { game.wash() }}/>
      <dl class="readings">
        <div><dt>"The stone"</dt><dd>{words.grains(work.powder.stone.outside.grains)}</dd></div>
        <div><dt>"In the dough"</dt><dd>"{work.left}"</dd></div>
        <div><dt>"Pigment"</dt><dd>"{work.pigment}"</dd></div>
        <div><dt>"Sifted out"</dt><dd>"{work.waste}"</dd></div>
      </dl>
    </div>
    <figure>
      <Prospects powder={work.powder} washings_done={work.washings}/>
      <figcaption>
        "A gray jar can still be worth its day, since it stretches a fine one in a blend."
      </figcaption>
    </figure>
  </div>
  <footer class="row">
    <button class="primary" autofocus disabled={not can_wash} on.click={game.wash()}>
      "Wash the dough"
    </button>
    <p role="status" class="advice">{advice(work, game.now.is_shelf_full())}</p>
    <button
      autofocus={work.next_washing() is none}
      disabled={work.washings == 0 and work.next_washing() is not none}
      on.click={game.clear_bench()}
    >
      "Throw out the rest"
    </button>
  </footer>
}
