// One jar's slider. A browser moves a slider as soon as it's touched, and may go on doing so after
// the finger has begun to scroll. So what a finger sets is only a preview, until it lifts without
// having scrolled. What the mouse or the keys set is asked for at once.
import ../art/flask { Flask }
import ../rules/shelf { Jar, Scoop }

// What the fingers that are still down have set. Two sliders can be held at once, but the room
// shows only the one that moved last.
pub type Previews { grains_by_jar: Map<Int, Size> = Map(), latest_jar: Int? = none }

pub fn Previews.new() -> Previews { Previews {} }

pub fn Previews.is_empty(self) -> Bool { @grains_by_jar.is_empty() }

pub fn Previews.of(self, jar: Int) -> Size? { @grains_by_jar.get(jar) }

pub fn Previews.latest(self) -> Scoop? {
  jar = try @latest_jar
  Scoop { jar, grains: try @of(jar) }
}

// `grains` is none once this jar's preview has been kept or dropped.
pub fn Previews.set(edit self, jar: Int, grains: Size?) {
  if grains is some(amount) {
    @grains_by_jar[jar] = amount
  } else {
    _ = @grains_by_jar.swap_remove(jar)
  }

  @latest_jar = jar
}

type Finger = away | down | scrolling

// `preview` is what a finger on this slider has set, and `on.preview` is sent none if it scrolls.
pub view JarSlider(
  jar: Jar,
  taken: Size,
  most: Size,
  preview: Size?,
  on.ask: Size,
  on.preview: Size?,
) {
  var finger = Finger.away

  fn slide_to(grains: Size) {
    match @finger {
      :away => on.ask(grains)
      :down => on.preview(grains)
      :scrolling => {}
    }
  }

  fn lift() {
    if preview is some(grains) { on.ask(grains) }
    @finger = :away
  }

  fn begin_scroll() {
    @finger = :scrolling
    on.preview(none)
  }

  fn end_scroll() {
    if @finger == :scrolling { @finger = :away }
  }

  held = jar.pigment

  <li class="ingredient">
    <Flask jar={jar}/>
    <span class="grade"><span>"depth {held.depth}"</span><span>"purity {held.purity}"</span></span>
    <input
      type="range"
      aria-label="Grains from jar {jar.number}"
      min="0"
      max={min(most, held.grains)}
      value={taken}
      on.input={slide_to(value)}
      on.pointerdown={@finger = if event.touch or event.pen { :down } else { :away }}
      on.pointerup={lift()}
      on.pointercancel={begin_scroll()}
      on.touchend={end_scroll()}
      on.touchcancel={end_scroll()}
      on.keydown={end_scroll()}
    />
    <span class="taken"><b>"{taken}"</b>" of {held.grains}"</span>
  </li>
}
