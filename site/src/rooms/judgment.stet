// What the blending room tells the player about a blend, and about the jars behind it.
import ../rules/obstacles { Obstacle, obstacle }
import ../rules/orders { Fault, Order }
import ../rules/pigment { Blend }
import ../rules/shelf { Jar }
import ../words

fn complaint(order: Order, fault: Fault, jar: Blend) -> Text {
  match fault {
    :wrong_weight => "It's {words.grains(order.grains - jar.grains)} short."
    :too_pale => "It's too pale."
    :too_deep => "It's too deep."
    :too_gray => "It's too gray."
  }
}

pub fn verdict(order: Order, jar: Blend) -> Text {
  painter = order.picture.painter
  if not order.accepts(jar) {
    faults = Fault.all.filter(fault => order.finds(fault, jar))
    return faults.map(fault => complaint(order, fault, jar)).join(" ")
  }

  steps = order.steps_seen(jar)
  if steps == 0 { return "{painter.title} will take it." }
  "{painter.title} can see that it's {steps.with_noun("step", "steps")} better."
}

view Reading(name: Str, wanted: Str, value: Str, is_met: Bool) {
  <div class.met={is_met}>
    <dt>"{name} {wanted}"</dt>
    <dd>
      {value} if is_met { " ✓" }
    </dd>
  </div>
}

// Readings are rounded down, so a sky that's a hair too deep would otherwise seem to be in range.
fn depth_reading(order: Order, jar: Blend) -> Text {
  depth = jar.shade()?.depth
  is_just_over = order.finds(:too_deep, jar) and depth == order.most_depth() * 10
  if is_just_over { "over {order.most_depth()}" } else { words.tenths(depth) }
}

pub view Readings(order: Order, jar: Blend) {
  shade = jar.shade()
  is_off_depth = order.finds(:too_pale, jar) or order.finds(:too_deep, jar)

  <dl class="readings">
    <Reading
      name="Grains"
      wanted="{order.grains}"
      value="{jar.grains}"
      is_met={not order.finds(:wrong_weight, jar)}
    />
    <Reading
      name="Depth"
      wanted={words.depth_wanted(order)}
      value={depth_reading(order, jar)}
      is_met={shade is not none and not is_off_depth}
    />
    <Reading
      name="Purity"
      wanted="{order.purity}+"
      value={words.tenths(shade?.purity)}
      is_met={shade is not none and not order.finds(:too_gray, jar)}
    />
  </dl>
}

table remedy(reason: Obstacle) -> Str {
  :always(:wrong_weight) => "You haven't enough pigment for this. Buy a stone in the workshop, grind it and wash it."
  :always(:too_pale)     => "Your jars are too pale for this. Find a deeper stone, and stop grinding as soon as it pales."
  :always(:too_deep)     => "Your jars are too deep for this. Keep grinding your next stone, well after it pales."
  :always(:too_gray)     => "Your jars are too gray for this. You need more early washings, or a finer sieve."
  :too_deep_if_pure      => "These jars can give the depth or the purity, but not both at once. Wash a pure blue ground paler."
  :too_pale_if_pure      => "These jars can give the depth or the purity, but not both at once. Wash a pure blue from a deeper stone."
}

pub view Hint(order: Order, jars: [Jar]) {
  if obstacle(order, jars) is some(reason) {
    <p class="hint stuck">{remedy(reason)}</p>
  } else {
    <p class="hint">
      "Slide in grains to bring the gold ring inside the frame. Once the weight is made up, more of one jar pushes out another. If the ring can't get there, wash another stone."
    </p>
  }
}

pub fn tipping(order: Order) -> Text {
  quality = if order.part == :sky { "purity" } else { "purity or of depth" }
  "{order.picture.painter.title} tips {words.soldi(order.tip_per_step())} for each extra {order.eye()} points of {quality}, and can't see less."
}
