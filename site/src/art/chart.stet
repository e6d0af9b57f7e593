// A map of every blue, with depth across and purity up. An order is a frame on it, and a pigment
// is a dot.
import ../rules/jobs { Job }
import ../rules/pigment { Shade }
import ../words
import ./color { color_of }
import ./lens { Lens }

view Tiles(through: Lens) {
  <g shape-rendering="crispEdges">
    for column in 0..20 {
      (left, right) = (through.x(column * 50), through.x(column * 50 + 50))
      for row in 0..10 {
        (top, bottom) = (through.y(1000 - row * 100), through.y(900 - row * 100))
        middle = Shade { depth: column * 50 + 25, purity: 950 - row * 100 }
        <rect
          x={left}
          y={top}
          width={right - left}
          height={bottom - top}
          fill="{color_of(middle)}"
        />
      }
    }
  </g>
}

view Axis(low: Str, name: Str, high: Str, length: Int, ...g) {
  <g class="axis" ...>
    <text text-anchor="start">"0, {low}"</text>
    <text x={length / 2} text-anchor="middle" font-weight="bold">{name}</text>
    <text x={length} text-anchor="end">"{high}, 100"</text>
  </g>
}

pub view Chart(label: Str, children: view(), through: Lens = lens.plain) {
  <svg class="chart" viewBox="-24 -16 400 290" role="img" aria-label={label}>
    <Tiles through={through}/>
    <Axis low="pale" name="Depth" high="deep" length={360} transform="translate(0 268)"/>
    <Axis
      low="gray"
      name="Purity"
      high="pure"
      length={250}
      transform="translate(-9 250) rotate(-90)"
    />
    children()
  </svg>
}

pub view Frame(job: Job, through: Lens = lens.plain, is_lettered: Bool = true) {
  terms = job.terms()
  (left, right) = (through.x(terms.least_depth() * 10), through.x(terms.most_depth() * 10))
  bottom = through.y(terms.purity * 10)

  <g class="frame ribbon-{words.ribbon(job)}" class.town={job is :town(_)}>
    <rect x={left} width={right - left} height={bottom} rx="2"/>
    if is_lettered {
      <g transform="translate({left - 5.0} {bottom + 5.0})">
        <circle r="9"/>
        <text>{words.letter(job)}</text>
      </g>
    }
  </g>
}

pub view Dot(shade: Shade, label: Str, is_faint: Bool = false, through: Lens = lens.plain) {
  <g
    class="dot"
    class.faint={is_faint}
    style.translate="{through.x(shade.depth)}px {through.y(shade.purity)}px"
  >
    <circle r="11" fill="{color_of(shade)}"/>
    <text class.on-pale={shade.depth < 520}>{label}</text>
  </g>
}

// Joins an ingredient to the blend that it's in.
pub view Thread(from: Shade, to: Shade, through: Lens) {
  <line
    class="thread"
    x1={through.x(from.depth)}
    y1={through.y(from.purity)}
    x2={through.x(to.depth)}
    y2={through.y(to.purity)}
  />
}

// No lens can show a miss of one grain, so the ring also says which side of the frame it's on.
pub view Marker(shade: Shade, through: Lens, is_inside: Bool) {
  <g
    class="marker"
    class.inside={is_inside}
    transform="translate({through.x(shade.depth)} {through.y(shade.purity)})"
  >
    if is_inside {
      <circle r="9"/>
      <path class="line" d="M-4 0l3 3.5 5-7"/>
    } else {
      <circle r="7" fill="{color_of(shade)}"/>
      <path d="M-15 0h7M8 0h7M0-15v7M0 8v7"/>
    }
  </g>
}
