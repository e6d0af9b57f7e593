// Weighing out a blend for one order or commission.
import storage
import ../art/artwork { Artwork }
import ../art/chart { Chart, Dot, Frame, Marker, Thread }
import ../art/lens
import ../art/portrait { Portrait }
import ../game
import ../rules/jobs { Job }
import ../rules/judging { Fault }
import ../rules/recipe { Draft, Recipe }
import ../rules/shelf { Jar, Scoop }
import ../voices
import ../words
import ./judgment { Hint, Readings, tipping, verdict }
import ./last_order { ApothecaryNotice, BenchWarning }
import ./offer { Bargain }
import ./slider { JarSlider, Previews }

view BlendChart(job: Job, jars: [Jar], scoops: [Scoop]) {
  live through = lens.around(job.terms())

  blended = shelf.mix(jars, scoops)
  mixed = blended.shade()
  is_inside =
    Fault.all.all(fault => fault == :wrong_weight or not job.terms().finds(fault, blended))

  <Chart label="Your jars, your blend and the order" through={@through}>
    if mixed is some(middle) {
      for jar in jars {
        if jar.taken_by(scoops) > 0 {
          <Thread from={jar.pigment.shade()} to={middle} through={@through}/>
        }
      }
    }
    for jar in jars {
      <Dot shade={jar.pigment.shade()} label="{jar.number}" through={@through}/>
    }

    // It's drawn over the dots, and as the only frame here it needs no letter.
    <Frame job={job} through={@through} is_lettered={false}/>
    if mixed is some(middle) {
      <Marker shade={middle} through={@through} is_inside={is_inside}/>
    }
  </Chart>
}

// Its slot's name is read once, so it has to be drawn with the job's name as its key.
pub view Blending(job: Job) {
  var previews = Previews()

  live draft = storage.slot("blend/{job.name()}", Draft(game.now.id(), Recipe()))
  live kept = @draft.value.recipe_in(game.now.id())
  live terms = job.terms()
  live jars = game.now.jars
  live previewed = @previews.latest()
  live weighing = if @previewed is some(wish) { asking(wish) } else { @kept }
  live scoops = @weighing.scoops(@jars, @terms.grains)
  live mixed = shelf.mix(@jars, @scoops)
  live is_unanswered = job is :town(commission) and game.now.commissions(:on_offer).has(commission)
  live price = if @terms.accepts(@mixed) { job.payment(@mixed) } else { job.fee() - job.advance() }

  fn asking(wish: Scoop) -> Recipe {
    var changed = copy @kept
    changed.ask(wish, @jars, @terms.grains)
    changed
  }

  fn ask(wish: Scoop) {
    @draft.set(Draft(game.now.id(), asking(wish)))
  }

  <header class="with-emblem">
    <Portrait painter={@terms.painter}/>
    <div><h2>{words.title(job)}</h2><p>"“{voices.request(job)}”"</p></div>
  </header>
  if @is_unanswered and job is :town(offer) {
    <div class="unanswered"><Bargain offer={offer}/></div>
  }
  <ApothecaryNotice job={job}/>
  <div class="weighing">
    <div class="ingredients">
      <Hint terms={@terms} jars={@jars}/>
      <ul>
        for jar in @jars {
          <JarSlider
            jar={jar}
            taken={jar.taken_by(@scoops)}
            most={@terms.grains}
            previews={edit @previews}
            on.ask={ask(value)}
          />
        }
      </ul>
      <p class="tips muted">{tipping(job)}</p>
    </div>
    <div class="scales">
      <figure>
        <BlendChart job={job} jars={@jars} scoops={@scoops}/>
        <figcaption>{tipping(job)}</figcaption>
      </figure>
      <footer class="counter">
        // It's beside the button, since the top of the room may have scrolled away.
        <BenchWarning job={job}/>
        <Artwork
          class="preview"
          job={job}
          blend={@mixed}
          sales={game.now.sales}
          role="img"
          aria-label="The picture in this blend"
        />
        <div class="judgment">
          <Readings terms={@terms} blend={@mixed}/>
          <p role="status" class="advice">
            {verdict(@terms, @mixed)}
            if @is_unanswered and @terms.accepts(@mixed) { " Accept the offer first." }
          </p>
        </div>
        <button
          class="primary"
          disabled={@is_unanswered or not @terms.accepts(@mixed)}
          on.click={game.sell(job, @scoops)}
        >
          "{if job is :town(_) { "Deliver" } else { "Sell" }} for {words.soldi(@price)}"
        </button>
      </footer>
    </div>
  </div>
}
