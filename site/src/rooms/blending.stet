// Weighing out a blend for one order.
import ../art/chart { Chart, Dot, Frame, Marker, Thread }
import ../art/flask { Flask }
import ../art/portrait { Portrait }
import ../art/wall { Fresco }
import ../game
import ../rules/obstacles { obstacle }
import ../rules/orders { Fault, Order }
import ../rules/pigment { Blend }
import ../rules/recipe { Recipe }
import ../rules/shelf { Jar, Scoop }
import ../rules/shop { Sale }
import ../voices
import ../words

view JarSlider(jar: Jar, taken: Size, most: Size, on.ask: Size) {
  held = jar.pigment

  <li class="ingredient">
    <Flask jar={jar}/>
    <span class="grade"><span>"depth {held.depth}"</span><span>"purity {held.purity}"</span></span>
    <input
      type="range"
      aria-label="Grains from jar {jar.number}"
      min="0"
      max={min(most, held.grains)}
      value={taken}
      on.input={on.ask(value)}
    />
    <span class="taken"><b>"{taken}"</b>" of {held.grains}"</span>
  </li>
}

view BlendChart(order: Order, jars: [Jar], scoops: [Scoop]) {
  mixed = shelf.mix(jars, scoops).shade()

  <Chart label="Your jars, your blend and the order">
    <Frame order={order}/>
    if mixed is some(middle) {
      for jar in jars {
        if jar.taken_by(scoops) > 0 { <Thread from={jar.pigment.shade()} to={middle}/> }
      }
    }
    for jar in jars { <Dot shade={jar.pigment.shade()} label="{jar.number}"/> }
    if mixed is some(middle) { <Marker shade={middle}/> }
  </Chart>
}

fn complaint(order: Order, fault: Fault, jar: Blend) -> Text {
  match fault {
    :wrong_weight => "It's {words.grains(order.grains - jar.grains)} short."
    :too_pale => "It's too pale."
    :too_deep => "It's too deep."
    :too_gray => "It's too gray."
  }
}

fn verdict(order: Order, jar: Blend) -> Text {
  painter = order.picture.painter
  if not order.accepts(jar) {
    faults = Fault.all.filter(fault => order.finds(fault, jar))
    return faults.map(fault => complaint(order, fault, jar)).join(" ")
  }

  steps = order.steps_seen(jar)
  if steps == 0 { return "{painter.title} will take it." }
  "{painter.title} can see that it's {steps.with_noun("step", "steps")} better."
}

view Reading(name: Str, wanted: Str, value: Str, is_met: Bool) {
  <div class.met={is_met}>
    <dt>"{name} {wanted}"</dt>
    <dd>
      {value} if is_met { " ✓" }
    </dd>
  </div>
}

// Readings are rounded down, so a sky that's a hair too deep would otherwise seem to be in range.
fn depth_reading(order: Order, jar: Blend) -> Text {
  depth = jar.shade()?.depth
  is_just_over = order.finds(:too_deep, jar) and depth == order.most_depth() * 10
  if is_just_over { "over {order.most_depth()}" } else { words.tenths(depth) }
}

view Readings(order: Order, jar: Blend) {
  shade = jar.shade()
  is_off_depth = order.finds(:too_pale, jar) or order.finds(:too_deep, jar)

  <dl class="readings">
    <Reading
      name="Grains"
      wanted="{order.grains}"
      value="{jar.grains}"
      is_met={not order.finds(:wrong_weight, jar)}
    />
    <Reading
      name="Depth"
      wanted={words.depth_wanted(order)}
      value={depth_reading(order, jar)}
      is_met={shade is not none and not is_off_depth}
    />
    <Reading
      name="Purity"
      wanted="{order.purity}+"
      value={words.tenths(shade?.purity)}
      is_met={shade is not none and not order.finds(:too_gray, jar)}
    />
  </dl>
}

table remedy(fault: Fault) -> Str {
  :wrong_weight => "You haven't enough pigment for this. Buy a stone in the workshop, grind it and wash it."
  :too_pale     => "Your jars are too pale for this. Find a deeper stone, and stop grinding as soon as it pales."
  :too_deep     => "Your jars are too deep for this. Keep grinding your next stone, well after it pales."
  :too_gray     => "Your jars are too gray for this. You need more early washings, or a finer sieve."
}

view Hint(order: Order, jars: [Jar]) {
  if obstacle(order, jars) is some(fault) {
    <p class="hint stuck">{remedy(fault)}</p>
  } else {
    <p class="hint">
      "Slide in grains to bring the gold ring inside the frame. Once the weight is made up, more of one jar pushes out another. If the ring can't get there, wash another stone."
    </p>
  }
}

fn tipping(order: Order) -> Text {
  quality = if order.part == :sky { "purity" } else { "purity or of depth" }
  "{order.picture.painter.title} tips {words.soldi(order.tip_per_step())} for each extra {order.eye()} points of {quality}, and can't see less."
}

pub view Blending(order: Order) {
  var weighing = Recipe()
  live jars = game.now.jars
  live scoops = @weighing.scoops(@jars, order.grains)
  live mixed = shelf.mix(@jars, @scoops)
  live preview = game.now.sales + [Sale { order, jar: @mixed, paid: 0 }]

  <header class="with-emblem">
    <Portrait painter={order.picture.painter}/>
    <div><h2>{words.order_title(order)}</h2><p>"“{voices.request(order)}”"</p></div>
  </header>
  <div class="halves">
    <div>
      <ul>
        for jar in @jars {
          <JarSlider
            jar={jar}
            taken={jar.taken_by(@scoops)}
            most={order.grains}
            on.ask={@weighing.ask(Scoop { jar: jar.number, grains: value }, @jars, order.grains)}
          />
        }
      </ul>
      <Hint order={order} jars={@jars}/>
    </div>
    <figure>
      <BlendChart order={order} jars={@jars} scoops={@scoops}/>
      <figcaption>{tipping(order)}</figcaption>
    </figure>
  </div>
  <footer class="counter">
    <Fresco
      class="preview"
      picture={order.picture}
      sales={@preview}
      role="img"
      aria-label="The picture in this blend"
    />
    <div class="judgment">
      <Readings order={order} jar={@mixed}/>
      <p role="status" class="advice">{verdict(order, @mixed)}</p>
    </div>
    <button
      class="primary"
      disabled={not order.accepts(@mixed)}
      on.click={game.sell(order, @scoops)}
    >
      "Sell for {words.soldi(if order.accepts(@mixed) { order.payment(@mixed) } else { order.fee })}"
    </button>
  </footer>
}
