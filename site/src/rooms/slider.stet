// One jar's slider. A browser moves a slider as soon as it's touched, and may go on doing so after
// the finger has begun to scroll. So what a finger sets is only a preview, until it lifts without
// having scrolled. What the mouse or the keys set is asked for at once.
import ../art/flask { Flask }
import ../rules/shelf { Jar, Scoop }

// What the fingers that are still down have set. Two sliders can be held at once, but the room
// shows only the one that moved last.
pub type Previews { grains_by_jar: Map<Int, Size> = Map(), latest_jar: Int? = none }

pub fn Previews.new() -> Previews { Previews {} }

pub fn Previews.latest(self) -> Scoop? {
  jar = try @latest_jar
  Scoop { jar, grains: try @grains_by_jar.get(jar) }
}

fn Previews.show(edit self, jar: Int, grains: Size) {
  @grains_by_jar[jar] = grains
  @latest_jar = jar
}

fn Previews.end(edit self, jar: Int) {
  _ = @grains_by_jar.swap_remove(jar)
  @latest_jar = none
}

type Finger = away | down | scrolling

pub view JarSlider(jar: Jar, taken: Size, most: Size, edit previews: Previews, on.ask: Scoop) {
  var finger = Finger.away

  fn ask(grains: Size) {
    @previews.end(jar.number)
    on.ask(Scoop { jar: jar.number, grains })
  }

  fn slide_to(grains: Size) {
    match @finger {
      :away => ask(grains)
      :down => @previews.show(jar.number, grains)
      :scrolling => {}
    }
  }

  fn lift() {
    if @previews.grains_by_jar.get(jar.number) is some(grains) { ask(grains) }
    @finger = :away
  }

  fn begin_scroll() {
    @finger = :scrolling
    @previews.end(jar.number)
  }

  fn end_scroll() {
    if @finger == :scrolling { @finger = :away }
  }

  held = jar.pigment

  <li class="ingredient">
    <Flask jar={jar}/>
    <span class="grade"><span>"depth {held.depth}"</span><span>"purity {held.purity}"</span></span>
    <input
      type="range"
      aria-label="Grains from jar {jar.number}"
      min="0"
      max={min(most, held.grains)}
      value={taken}
      on.input={slide_to(value)}
      on.pointerdown={@finger = if event.touch or event.pen { :down } else { :away }}
      on.pointerup={lift()}
      on.pointercancel={begin_scroll()}
      on.touchend={end_scroll()}
      on.touchcancel={end_scroll()}
      on.keydown={end_scroll()}
    />
    <span class="taken"><b>"{taken}"</b>" of {held.grains}"</span>
  </li>
}
