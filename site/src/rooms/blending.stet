// Weighing out a blend for one order.
import storage
import ../art/chart { Chart, Dot, Frame, Marker, Thread }
import ../art/flask { Flask }
import ../art/portrait { Portrait }
import ../art/wall { Fresco }
import ../game
import ../rules/orders { Order }
import ../rules/recipe { Draft, Recipe }
import ../rules/shelf { Jar, Scoop }
import ../rules/shop { Sale }
import ../voices
import ../words
import ./judgment { Hint, Readings, tipping, verdict }

view JarSlider(jar: Jar, taken: Size, most: Size, on.ask: Size) {
  held = jar.pigment

  <li class="ingredient">
    <Flask jar={jar}/>
    <span class="grade"><span>"depth {held.depth}"</span><span>"purity {held.purity}"</span></span>
    <input
      type="range"
      aria-label="Grains from jar {jar.number}"
      min="0"
      max={min(most, held.grains)}
      value={taken}
      on.input={on.ask(value)}
    />
    <span class="taken"><b>"{taken}"</b>" of {held.grains}"</span>
  </li>
}

view BlendChart(order: Order, jars: [Jar], scoops: [Scoop]) {
  mixed = shelf.mix(jars, scoops).shade()

  <Chart label="Your jars, your blend and the order">
    <Frame order={order}/>
    if mixed is some(middle) {
      for jar in jars {
        if jar.taken_by(scoops) > 0 { <Thread from={jar.pigment.shade()} to={middle}/> }
      }
    }
    for jar in jars { <Dot shade={jar.pigment.shade()} label="{jar.number}"/> }
    if mixed is some(middle) { <Marker shade={middle}/> }
  </Chart>
}

// Its slot's name is read once, so it has to be drawn with the order as its key.
pub view Blending(order: Order) {
  live draft = storage.slot("blend/{order.name}", Draft(game.now.id(), Recipe()))
  live weighing = @draft.value.recipe_in(game.now.id())
  live jars = game.now.jars
  live scoops = @weighing.scoops(@jars, order.grains)
  live mixed = shelf.mix(@jars, @scoops)
  live preview = game.now.sales + [Sale { order, jar: @mixed, paid: 0 }]

  fn ask(wish: Scoop) {
    var changed = copy @weighing
    changed.ask(wish, @jars, order.grains)
    @draft.set(Draft(game.now.id(), changed))
  }

  <header class="with-emblem">
    <Portrait painter={order.picture.painter}/>
    <div><h2>{words.order_title(order)}</h2><p>"“{voices.request(order)}”"</p></div>
  </header>
  <div class="halves">
    <div>
      <Hint terms={order.terms()} jars={@jars}/>
      <ul>
        for jar in @jars {
          <JarSlider
            jar={jar}
            taken={jar.taken_by(@scoops)}
            most={order.grains}
            on.ask={ask(Scoop { jar: jar.number, grains: value })}
          />
        }
      </ul>
    </div>
    <figure>
      <BlendChart order={order} jars={@jars} scoops={@scoops}/>
      <figcaption>{tipping(order.terms(), order.fee)}</figcaption>
    </figure>
  </div>
  <footer class="counter">
    <Fresco
      class="preview"
      picture={order.picture}
      sales={@preview}
      role="img"
      aria-label="The picture in this blend"
    />
    <div class="judgment">
      <Readings terms={order.terms()} jar={@mixed}/>
      <p role="status" class="advice">{verdict(order.terms(), @mixed)}</p>
    </div>
    <button
      class="primary"
      disabled={not order.terms().accepts(@mixed)}
      on.click={game.sell(order, @scoops)}
    >
      "Sell for {words.soldi(if order.terms().accepts(@mixed) { order.payment(@mixed) } else { order.fee })}"
    </button>
  </footer>
}
