// Weighing out a blend for one order or commission.
import storage
import ../art/artwork { Artwork }
import ../art/chart { Chart, Dot, Frame, Marker, Thread }
import ../art/flask { Flask }
import ../art/lens
import ../art/portrait { Portrait }
import ../game
import ../rules/jobs { Job }
import ../rules/judging { Fault }
import ../rules/recipe { Draft, Recipe }
import ../rules/shelf { Jar, Scoop }
import ../voices
import ../words
import ./judgment { Hint, Readings, tipping, verdict }
import ./last_order { ApothecaryNotice, BenchWarning }
import ./offer { Bargain }

// A browser moves a slider as soon as it's touched, and may go on doing so after the finger has
// begun to scroll. So what a finger sets is only a preview, until it lifts without having scrolled.
type Finger = away | down(grains: Size?) | scrolling

view JarSlider(jar: Jar, taken: Size, most: Size, on.ask: Size, on.preview: Size?) {
  var finger = Finger.away

  fn slide_to(grains: Size) {
    match @finger {
      :away => on.ask(grains)
      :down(_) => {
        @finger = :down(grains)
        on.preview(grains)
      }
      :scrolling => {}
    }
  }

  fn lift() {
    if @finger is :down(some(grains)) { on.ask(grains) }
    @finger = :away
  }

  fn begin_scroll() {
    @finger = :scrolling
    on.preview(none)
  }

  fn end_scroll() {
    if @finger == :scrolling { @finger = :away }
  }

  held = jar.pigment

  <li class="ingredient">
    <Flask jar={jar}/>
    <span class="grade"><span>"depth {held.depth}"</span><span>"purity {held.purity}"</span></span>
    <input
      type="range"
      aria-label="Grains from jar {jar.number}"
      min="0"
      max={min(most, held.grains)}
      value={taken}
      on.input={slide_to(value)}
      on.pointerdown={@finger = if event.touch or event.pen { :down(none) } else { :away }}
      on.pointerup={lift()}
      on.pointercancel={begin_scroll()}
      on.touchend={end_scroll()}
      on.touchcancel={end_scroll()}
      on.keydown={end_scroll()}
    />
    <span class="taken"><b>"{taken}"</b>" of {held.grains}"</span>
  </li>
}

view BlendChart(job: Job, jars: [Jar], scoops: [Scoop]) {
  live through = lens.around(job.terms())

  blended = shelf.mix(jars, scoops)
  mixed = blended.shade()
  is_inside =
    Fault.all.all(fault => fault == :wrong_weight or not job.terms().finds(fault, blended))

  <Chart label="Your jars, your blend and the order" through={@through}>
    if mixed is some(middle) {
      for jar in jars {
        if jar.taken_by(scoops) > 0 {
          <Thread from={jar.pigment.shade()} to={middle} through={@through}/>
        }
      }
    }
    for jar in jars {
      <Dot shade={jar.pigment.shade()} label="{jar.number}" through={@through}/>
    }

    // It's drawn over the dots, and as the only frame here it needs no letter.
    <Frame job={job} through={@through} is_lettered={false}/>
    if mixed is some(middle) {
      <Marker shade={middle} through={@through} is_inside={is_inside}/>
    }
  </Chart>
}

// Its slot's name is read once, so it has to be drawn with the job's name as its key.
pub view Blending(job: Job) {
  var previewed: Scoop? = none

  live draft = storage.slot("blend/{job.name()}", Draft(game.now.id(), Recipe()))
  live kept = @draft.value.recipe_in(game.now.id())
  live terms = job.terms()
  live jars = game.now.jars
  live weighing = if @previewed is some(wish) { asking(wish) } else { @kept }
  live scoops = @weighing.scoops(@jars, @terms.grains)
  live mixed = shelf.mix(@jars, @scoops)
  live is_unanswered = job is :town(commission) and game.now.commissions(:on_offer).has(commission)
  live price = if @terms.accepts(@mixed) { job.payment(@mixed) } else { job.fee() - job.advance() }

  fn asking(wish: Scoop) -> Recipe {
    var changed = copy @kept
    changed.ask(wish, @jars, @terms.grains)
    changed
  }

  fn ask(wish: Scoop) {
    @previewed = none
    @draft.set(Draft(game.now.id(), asking(wish)))
  }

  <header class="with-emblem">
    <Portrait painter={@terms.painter}/>
    <div><h2>{words.title(job)}</h2><p>"“{voices.request(job)}”"</p></div>
  </header>
  if @is_unanswered and job is :town(offer) {
    <div class="unanswered"><Bargain offer={offer}/></div>
  }
  <ApothecaryNotice job={job}/>
  <div class="weighing">
    <div class="ingredients">
      <Hint terms={@terms} jars={@jars}/>
      <ul>
        for jar in @jars {
          <JarSlider
            jar={jar}
            taken={jar.taken_by(@scoops)}
            most={@terms.grains}
            on.ask={ask(Scoop { jar: jar.number, grains: value })}
            on.preview={@previewed = value.map(grains => Scoop { jar: jar.number, grains })}
          />
        }
      </ul>
      <p class="tips muted">{tipping(job)}</p>
    </div>
    <div class="scales">
      <figure>
        <BlendChart job={job} jars={@jars} scoops={@scoops}/>
        <figcaption>{tipping(job)}</figcaption>
      </figure>
      <footer class="counter">
        // It's beside the button, since the top of the room may have scrolled away.
        <BenchWarning job={job}/>
        <Artwork
          class="preview"
          job={job}
          blend={@mixed}
          sales={game.now.sales}
          role="img"
          aria-label="The picture in this blend"
        />
        <div class="judgment">
          <Readings terms={@terms} blend={@mixed}/>
          <p role="status" class="advice">
            {verdict(@terms, @mixed)}
            if @is_unanswered and @terms.accepts(@mixed) { " Accept the offer first." }
          </p>
        </div>
        <button
          class="primary"
          disabled={@is_unanswered or not @terms.accepts(@mixed)}
          on.click={game.sell(job, @scoops)}
        >
          "{if job is :town(_) { "Deliver" } else { "Sell" }} for {words.soldi(@price)}"
        </button>
      </footer>
    </div>
  </div>
}
