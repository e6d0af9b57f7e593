// Weighing out a blend for one order or commission.
import storage
import ../art/artwork { Artwork }
import ../art/chart { Chart, Dot, Frame, Marker, Thread }
import ../art/lens
import ../art/portrait { Portrait }
import ../game
import ../rules/commissions { Commission }
import ../rules/jobs { Job }
import ../rules/judging { Fault }
import ../rules/pigment { Blend }
import ../rules/recipe { Draft, Recipe }
import ../rules/shelf { Jar, Scoop }
import ../voices
import ../words
import ./judgment { Hint, Readings, tipping, verdict }
import ./last_order { ApothecaryNotice, BenchWarning }
import ./offer { Bargain }
import ./slider { JarSlider, Previews }

// The town's offer, if that's what this job is and the player hasn't yet answered it.
fn unanswered_offer(job: Job) -> Commission? {
  game.now.commissions(:on_offer).first_where(offer => job == :town(offer))
}

// The recipe as it would be after this wish.
fn asking(recipe: Recipe, wish: Scoop, job: Job) -> Recipe {
  var changed = copy recipe
  changed.ask(wish, game.now.jars, job.terms().grains)
  changed
}

// What the painter asks for, and anything else that the player should know before blending it.
view Request(job: Job) {
  <header class="with-emblem">
    <Portrait painter={job.terms().painter}/>
    <div><h2>{words.title(job)}</h2><p>"“{voices.request(job)}”"</p></div>
  </header>
  if unanswered_offer(job) is some(offer) {
    <div class="unanswered"><Bargain offer={offer}/></div>
  }
  <ApothecaryNotice job={job}/>
}

view BlendChart(job: Job, jars: [Jar], scoops: [Scoop], blend: Blend) {
  live terms = job.terms()
  live through = lens.around(@terms)

  shade = blend.shade()
  is_inside = Fault.all.all(fault => fault == :wrong_weight or not @terms.finds(fault, blend))

  <Chart label="Your jars, your blend and the order" through={@through}>
    if shade is some(middle) {
      for jar in jars {
        if jar.taken_by(scoops) > 0 {
          <Thread from={jar.pigment.shade()} to={middle} through={@through}/>
        }
      }
    }
    for jar in jars {
      <Dot shade={jar.pigment.shade()} label="{jar.number}" through={@through}/>
    }

    // It's drawn over the dots, and as the only frame here it needs no letter.
    <Frame job={job} through={@through} is_lettered={false}/>
    if shade is some(middle) {
      <Marker shade={middle} through={@through} is_inside={is_inside}/>
    }
  </Chart>
}

view Counter(job: Job, blend: Blend, on.sell) {
  live terms = job.terms()
  live needs_answer = unanswered_offer(job) is not none

  is_good = @terms.accepts(blend)
  price = if is_good { job.payment(blend) } else { job.fee() - job.advance() }

  <footer class="counter">
    // It's beside the button, since the top of the room may have scrolled away.
    <BenchWarning job={job}/>
    <Artwork
      class="preview"
      job={job}
      blend={blend}
      sales={game.now.sales}
      role="img"
      aria-label="The picture in this blend"
    />
    <div class="judgment">
      <Readings terms={@terms} blend={blend}/>
      <p role="status" class="advice">
        {verdict(@terms, blend)}
        if @needs_answer and is_good { " Accept the offer first." }
      </p>
    </div>
    <button class="primary" disabled={@needs_answer or not is_good} on.click={on.sell()}>
      "{if job is :town(_) { "Deliver" } else { "Sell" }} for {words.soldi(price)}"
    </button>
  </footer>
}

// The sliders, and the blend that they make. It's the recipe's, unless a finger is trying another.
view Weighing(job: Job, recipe: Recipe, on.ask: Scoop) {
  var previews = Previews()

  live terms = job.terms()
  live jars = game.now.jars
  live previewed = @previews.latest()
  live shown = if @previewed is some(wish) { asking(recipe, wish, job) } else { recipe }
  live scoops = @shown.scoops(@jars, @terms.grains)
  live blend = shelf.mix(@jars, @scoops)

  // This is drawn twice, under the sliders and under the chart, and blending.css hides one of them.
  live tips = tipping(job)

  fn ask(wish: Scoop) {
    // Even a write that changes nothing would slow each move of the mouse or the keys.
    if not @previews.is_empty() { @previews.set(wish.jar, none) }
    on.ask(wish)
  }

  <div class="weighing">
    <div class="ingredients">
      <Hint terms={@terms} jars={@jars}/>
      <ul>
        for jar in @jars {
          <JarSlider
            jar={jar}
            taken={jar.taken_by(@scoops)}
            most={@terms.grains}
            preview={@previews.of(jar.number)}
            on.ask={ask(Scoop { jar: jar.number, grains: value })}
            on.preview={@previews.set(jar.number, value)}
          />
        }
      </ul>
      <p class="tips muted">{@tips}</p>
    </div>
    <div class="scales">
      <figure>
        <BlendChart job={job} jars={@jars} scoops={@scoops} blend={@blend}/>
        <figcaption>{@tips}</figcaption>
      </figure>
      <Counter job={job} blend={@blend} on.sell={game.sell(job, @scoops)}/>
    </div>
  </div>
}

// The room for one job, which saves that job's recipe. Its slot's name is read once, so it has to
// be drawn with the job's name as its key.
pub view Blending(job: Job) {
  live draft = storage.slot("blend/{job.name()}", Draft(game.now.id(), Recipe()))
  live recipe = @draft.value.recipe_in(game.now.id())

  fn keep(wish: Scoop) { @draft.set(Draft(game.now.id(), asking(@recipe, wish, job))) }

  <Request job={job}/>
  <Weighing job={job} recipe={@recipe} on.ask={keep(value)}/>
}
