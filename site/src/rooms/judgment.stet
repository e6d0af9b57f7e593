// What the blending room tells the player about a blend, and about the jars behind it.
import ../rules/commissions { most_steps_tipped }
import ../rules/jobs { Job }
import ../rules/judging { Fault, Terms }
import ../rules/obstacles { Obstacle, obstacle }
import ../rules/pigment { Blend }
import ../rules/shelf { Jar }
import ../words

fn complaint(terms: Terms, fault: Fault, blend: Blend) -> Text {
  match fault {
    :wrong_weight => "It's {words.grains(terms.grains - blend.grains)} short."
    :too_pale => "It's too pale."
    :too_deep => "It's too deep."
    :too_gray => "It's too gray."
  }
}

pub fn verdict(terms: Terms, blend: Blend) -> Text {
  painter = terms.painter
  if not terms.accepts(blend) {
    faults = Fault.all.filter(fault => terms.finds(fault, blend))
    return faults.map(fault => complaint(terms, fault, blend)).join(" ")
  }

  steps = terms.steps_seen(blend)
  if steps == 0 { return "{painter.title} will take it." }
  "{painter.title} can see that it's {steps.with_noun("step", "steps")} better."
}

view Reading(name: Str, wanted: Str, value: Str, is_met: Bool) {
  <div class.met={is_met}>
    <dt>"{name} {wanted}"</dt>
    <dd>
      {value} if is_met { " ✓" }
    </dd>
  </div>
}

// Readings are rounded down, so a sky that's a hair too deep would otherwise seem to be in range.
fn depth_reading(terms: Terms, blend: Blend) -> Text {
  depth = blend.shade()?.depth
  is_just_over = terms.finds(:too_deep, blend) and depth == terms.most_depth() * 10
  if is_just_over { "over {terms.most_depth()}" } else { words.tenths(depth) }
}

pub view Readings(terms: Terms, blend: Blend) {
  shade = blend.shade()
  is_off_depth = terms.finds(:too_pale, blend) or terms.finds(:too_deep, blend)

  <dl class="readings">
    <Reading
      name="Grains"
      wanted="{terms.grains}"
      value="{blend.grains}"
      is_met={not terms.finds(:wrong_weight, blend)}
    />
    <Reading
      name="Depth"
      wanted={words.depth_wanted(terms)}
      value={depth_reading(terms, blend)}
      is_met={shade is not none and not is_off_depth}
    />
    <Reading
      name="Purity"
      wanted="{terms.purity}+"
      value={words.tenths(shade?.purity)}
      is_met={shade is not none and not terms.finds(:too_gray, blend)}
    />
  </dl>
}

table remedy(reason: Obstacle) -> Str {
  :always(:wrong_weight) => "You haven't enough pigment for this. Buy a stone in the workshop, grind it and wash it."
  :always(:too_pale)     => "Your jars are too pale for this. Find a deeper stone, and stop grinding as soon as it pales."
  :always(:too_deep)     => "Your jars are too deep for this. Keep grinding your next stone, well after it pales."
  :always(:too_gray)     => "Your jars are too gray for this. You need more early washings, or a finer sieve."
  :too_deep_if_pure      => "These jars can give the depth or the purity, but not both at once. Wash a pure blue ground paler."
  :too_pale_if_pure      => "These jars can give the depth or the purity, but not both at once. Wash a pure blue from a deeper stone."
}

pub view Hint(terms: Terms, jars: [Jar]) {
  if obstacle(terms, jars) is some(reason) {
    <p class="hint stuck">{remedy(reason)}</p>
  } else {
    <p class="hint">
      "Slide in grains to bring the gold ring inside the frame, where it gets a ✓. Once the weight is made up, more of one jar pushes out another. If the ring can't get there, wash another stone."
    </p>
  }
}

pub fn tipping(job: Job) -> Text {
  terms = job.terms()
  quality = if terms.part == :sky { "purity" } else { "purity or of depth" }
  limit = if job is :town(_) { ", for {most_steps_tipped} steps at most" } else { "" }
  "{terms.painter.title} tips {words.soldi(judging.tip_per_step(job.fee()))} for each extra {terms.eye()} points of {quality}{limit}, and can't see less."
}
