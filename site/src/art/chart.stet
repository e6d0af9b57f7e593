// A map of every blue, with depth across and purity up. An order is a frame on it, and a pigment
// is a dot.
import ../rules/jobs { Job }
import ../rules/pigment { Shade }
import ../words
import ./color { color_of }

fn x_of(shade: Shade) -> F64 { F64(shade.depth * 36) / 100.0 }
fn y_of(shade: Shade) -> F64 { F64(1000 - shade.purity) / 4.0 }

view Tiles() {
  <g shape-rendering="crispEdges">
    for column in 0..20 {
      for row in 0..10 {
        middle = Shade { depth: column * 50 + 25, purity: 950 - row * 100 }
        <rect x={column * 18} y={row * 25} width="18" height="25" fill="{color_of(middle)}"/>
      }
    }
  </g>
}

view Axis(low: Str, name: Str, high: Str, length: Int, ...g) {
  <g class="axis" ...>
    <text text-anchor="start">"0, {low}"</text>
    <text x={length / 2} text-anchor="middle" font-weight="bold">{name}</text>
    <text x={length} text-anchor="end">"{high}, 100"</text>
  </g>
}

pub view Chart(label: Str, children: view()) {
  <svg class="chart" viewBox="-24 -16 400 290" role="img" aria-label={label}>
    <Tiles/>
    <Axis low="pale" name="Depth" high="deep" length={360} transform="translate(0 268)"/>
    <Axis
      low="gray"
      name="Purity"
      high="pure"
      length={250}
      transform="translate(-9 250) rotate(-90)"
    />
    children()
  </svg>
}

pub view Frame(job: Job) {
  terms = job.terms()
  corner = pigment.shade(terms.least_depth(), terms.purity)
  width = x_of(pigment.shade(terms.most_depth() - terms.least_depth(), 0))

  <g class="frame ribbon-{words.ribbon(job)}" class.town={job is :town(_)}>
    <rect x={x_of(corner)} width={width} height={y_of(corner)} rx="2"/>
    <g transform="translate({x_of(corner) - 5.0} {y_of(corner) + 5.0})">
      <circle r="9"/>
      <text>{words.letter(job)}</text>
    </g>
  </g>
}

pub view Dot(shade: Shade, label: Str, is_faint: Bool = false) {
  <g class="dot" class.faint={is_faint} style.translate="{x_of(shade)}px {y_of(shade)}px">
    <circle r="11" fill="{color_of(shade)}"/>
    <text class.on-pale={shade.depth < 520}>{label}</text>
  </g>
}

// Joins an ingredient to the blend that it's in.
pub view Thread(from: Shade, to: Shade) {
  <line class="thread" x1={x_of(from)} y1={y_of(from)} x2={x_of(to)} y2={y_of(to)}/>
}

pub view Marker(shade: Shade) {
  <g class="marker" transform="translate({x_of(shade)} {y_of(shade)})">
    <circle r="7" fill="{color_of(shade)}"/>
    <path d="M-15 0h7M8 0h7M0-15v7M0 8v7"/>
  </g>
}
