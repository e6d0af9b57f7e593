// Grinding, where the choice is how fine to go.
import ../art/chart { Chart, Dot, Frame }
import ../art/mortar { Mortar }
import ../art/rock { Rock }
import ../game
import ../place
import ../rules/batch { Batch, Powder, Washing, most_turns }
import ../words

// Where the five washings of this powder fall among the open orders.
pub view Prospects(powder: Powder, washings_done: Size = 0) {
  <Chart label="The washings of this powder, and the open orders">
    for job in place.open_jobs key job.name() { <Frame job={job}/> }
    for washing in Washing.all {
      <Dot
        shade={powder.yield_of(washing).shade()}
        label={words.ordinal(washing)}
        is_faint={Int(washing) < washings_done}
      />
    }
  </Chart>
}

fn advice(powder: Powder) -> Text {
  lost = powder.stone.heart.depth - powder.depth()
  if powder.turns == 0 { return "The blue is still locked in the rock." }
  if lost == 0 { return "The color is holding." }
  "The blue has paled by {lost}. Robes want it deep, but a day sky wants it pale."
}

pub view Grinding(batch: Batch) {
  powder = batch.powder
  (outside, heart) = (powder.stone.outside, powder.stone.heart)

  <header class="with-emblem">
    <Rock shape={outside.shape} richness={heart.richness} depth={heart.depth} is_cut={true}/>
    <div>
      <h2>"Grind it"</h2>
      <p>
        "Split open, it's {heart.richness}% blue, of depth {heart.depth}. Each turn frees more pigment, but sooner or later it pales."
      </p>
    </div>
  </header>
  <div class="halves">
    <div>
      <Mortar powder={powder} class="scene" on.click={game.grind()}/>
      <dl class="readings">
        <div><dt>"Turns"</dt><dd>"{powder.turns} of {most_turns}"</dd></div>
        <div><dt>"Pigment freed"</dt><dd>{words.grains(powder.freed())}</dd></div>
        <div><dt>"Depth"</dt><dd>"{powder.depth()}"</dd></div>
        <div><dt>"Best purity"</dt><dd>"{powder.yield_of(:first).purity}"</dd></div>
      </dl>
    </div>
    <figure>
      <Prospects powder={powder}/>
      <figcaption>
        "The dots are the five washings that this powder would give, and the frames are what the painters will take."
      </figcaption>
    </figure>
  </div>
  <footer class="row">
    <button class="primary" autofocus disabled={not batch.can_grind()} on.click={game.grind()}>
      "Turn the pestle"
    </button>
    <button disabled={not batch.can_knead()} on.click={game.knead()}>"Stop and knead"</button>
    <p role="status" class="advice">{advice(powder)}</p>
  </footer>
}
