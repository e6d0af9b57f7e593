// Weighing out a blend for one order or commission.
import storage
import ../art/artwork { Artwork }
import ../art/chart { Chart, Dot, Frame, Marker, Thread }
import ../art/flask { Flask }
import ../art/lens
import ../art/portrait { Portrait }
import ../game
import ../rules/jobs { Job }
import ../rules/judging { Fault }
import ../rules/recipe { Draft, Recipe }
import ../rules/shelf { Jar, Scoop }
import ../voices
import ../words
import ./judgment { Hint, Readings, tipping, verdict }
import ./offer { Bargain }

view JarSlider(jar: Jar, taken: Size, most: Size, on.ask: Size) {
  held = jar.pigment

  <li class="ingredient">
    <Flask jar={jar}/>
    <span class="grade"><span>"depth {held.depth}"</span><span>"purity {held.purity}"</span></span>
    <input
      type="range"
      aria-label="Grains from jar {jar.number}"
      min="0"
      max={min(most, held.grains)}
      value={taken}
      on.input={on.ask(value)}
    />
    <span class="taken"><b>"{taken}"</b>" of {held.grains}"</span>
  </li>
}

view BlendChart(job: Job, jars: [Jar], scoops: [Scoop]) {
  live through = lens.around(job.terms())

  blended = shelf.mix(jars, scoops)
  mixed = blended.shade()
  is_inside =
    Fault.all.all(fault => fault == :wrong_weight or not job.terms().finds(fault, blended))

  <Chart label="Your jars, your blend and the order" through={@through}>
    if mixed is some(middle) {
      for jar in jars {
        if jar.taken_by(scoops) > 0 {
          <Thread from={jar.pigment.shade()} to={middle} through={@through}/>
        }
      }
    }
    for jar in jars {
      <Dot shade={jar.pigment.shade()} label="{jar.number}" through={@through}/>
    }

    // It's drawn over the dots, and as the only frame here it needs no letter.
    <Frame job={job} through={@through} is_lettered={false}/>
    if mixed is some(middle) {
      <Marker shade={middle} through={@through} is_inside={is_inside}/>
    }
  </Chart>
}

// Its slot's name is read once, so it has to be drawn with the job's name as its key.
pub view Blending(job: Job) {
  live draft = storage.slot("blend/{job.name()}", Draft(game.now.id(), Recipe()))
  live weighing = @draft.value.recipe_in(game.now.id())
  live terms = job.terms()
  live jars = game.now.jars
  live scoops = @weighing.scoops(@jars, @terms.grains)
  live mixed = shelf.mix(@jars, @scoops)
  live is_unanswered = job is :town(commission) and game.now.commissions(:on_offer).has(commission)
  live is_last_order = job is :chapel(order) and game.now.open_orders() == [order]
  live price = if @terms.accepts(@mixed) { job.payment(@mixed) } else { job.fee() - job.advance() }

  fn ask(wish: Scoop) {
    var changed = copy @weighing
    changed.ask(wish, @jars, @terms.grains)
    @draft.set(Draft(game.now.id(), changed))
  }

  <header class="with-emblem">
    <Portrait painter={@terms.painter}/>
    <div><h2>{words.title(job)}</h2><p>"“{voices.request(job)}”"</p></div>
  </header>
  if @is_unanswered and job is :town(offer) {
    <div class="unanswered"><Bargain offer={offer}/></div>
  }
  if @is_last_order {
    <p class="last-order">
      "After this last order, the apothecary will buy what's left in your jars."
    </p>
  }
  <div class="bench">
    <div class="ingredients">
      <Hint terms={@terms} jars={@jars}/>
      <ul>
        for jar in @jars {
          <JarSlider
            jar={jar}
            taken={jar.taken_by(@scoops)}
            most={@terms.grains}
            on.ask={ask(Scoop { jar: jar.number, grains: value })}
          />
        }
      </ul>
      <p class="tips muted">{tipping(job)}</p>
    </div>
    <div class="scales">
      <figure>
        <BlendChart job={job} jars={@jars} scoops={@scoops}/>
        <figcaption>{tipping(job)}</figcaption>
      </figure>
      <footer class="counter">
        <Artwork
          class="preview"
          job={job}
          jar={@mixed}
          sales={game.now.sales}
          role="img"
          aria-label="The picture in this blend"
        />
        <div class="judgment">
          <Readings terms={@terms} jar={@mixed}/>
          <p role="status" class="advice">
            {verdict(@terms, @mixed)}
            if @is_unanswered and @terms.accepts(@mixed) { " Accept the offer first." }
          </p>
        </div>
        <button
          class="primary"
          disabled={@is_unanswered or not @terms.accepts(@mixed)}
          on.click={game.sell(job, @scoops)}
        >
          "{if job is :town(_) { "Deliver" } else { "Sell" }} for {words.soldi(@price)}"
        </button>
      </footer>
    </div>
  </div>
}
