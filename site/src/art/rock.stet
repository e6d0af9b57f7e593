// A lump of lapis. The poorer it is, the more white veins run through it.
import math { tau }
import random { Rng }
import ../rules/pigment
import ./color { color_of }

pub data Point { x: F64, y: F64 }

pub fn polar(turn: F64, radius: F64) -> Point {
  Point { x: radius * (turn * tau).cos(), y: radius * (turn * tau).sin() }
}

pub fn points_of(corners: [Point]) -> Text {
  corners.map(corner => "{corner.x.to_fixed(1)},{corner.y.to_fixed(1)}").join(" ")
}

// The corners of a rough shape around the origin.
pub fn outline(edit rng: Rng, corners: Size, radius: F64) -> List<Point> {
  List.filled_by(corners, i => {
    polar((F64(i) + rng.float() * 0.6) / F64(corners), radius * (0.8 + rng.float() * 0.2))
  })
}

data Vein { course: List<Point>, width: F64 }
data Pattern { corners: List<Point>, tilt: Int, flecks: List<Point>, veins: List<Vein> }

fn vein(edit rng: Rng, start: F64) -> Vein {
  var y = start
  course = List.filled_by(14, i => {
    y += rng.float() * 11.0 - 5.5
    Point { x: F64(i) * 10.0 - 65.0, y }
  })

  Vein { course, width: 0.6 + rng.float() * 2.2 }
}

fn pattern_of(shape: Int, richness: pigment.Percent) -> Pattern {
  var rng = random.new(shape)
  count = 1 + (100 - richness) / 7
  Pattern {
    corners: outline(edit rng, 10, 60.0),
    tilt: rng.between(-50, 50),
    flecks: List.filled_by(22, _ => polar(rng.float(), rng.float().sqrt() * 54.0)),
    veins: List.filled_by(count, i => vein(edit rng, (F64(i) + 0.5) * 100.0 / F64(count) - 50.0)),
  }
}

// Bevels the edge, lit from the upper left.
view Facets(corners: [Point]) {
  for i, corner in corners key i {
    next = corners[(i + 1) % corners.size]
    inner = [next, corner].map(edge => Point { x: edge.x * 0.66 - 4.0, y: edge.y * 0.62 - 7.0 })
    light = -(corner.x + next.x + 2.0 * (corner.y + next.y)) / 240.0
    <polygon
      points="{points_of([corner, next])} {points_of(inner)}"
      fill={if light > 0.0 { "#ffffff" } else { "#0a0c30" }}
      opacity={if light > 0.0 { light * 0.22 } else { 0.12 - light * 0.36 }}
    />
  }
}

// A cut stone shows a flat face in its rind.
pub view Rock(shape: Int, richness: pigment.Percent, depth: Int, is_cut: Bool = false) {
  live pattern = pattern_of(shape, richness)

  edge = points_of(@pattern.corners)
  clip = shape * 2 + if is_cut { 1 } else { 0 }

  <svg class="rock" viewBox="-72 -56 144 120" aria-hidden="true">
    <clipPath id="rock-{clip}"><polygon points={edge}/></clipPath>
    <ellipse cy="46" rx="56" ry="11" fill="#1d1008" opacity="0.3"/>
    <g transform="scale(1.1 0.88)">
      <polygon points={edge} fill="{color_of(pigment.shade(depth, 75 + richness / 4))}"/>
      <g clip-path="url(#rock-{clip})">
        <g transform="rotate({@pattern.tilt})" class="line" stroke="#f1eee6">
          for i, streak in @pattern.veins key i {
            <polyline
              points={points_of(streak.course)}
              stroke-width={streak.width * 3.0}
              opacity="0.16"
            />
            <polyline
              class="vein"
              points={points_of(streak.course)}
              stroke-width={streak.width}
              opacity="0.7"
            />
          }
        </g>
        for i, fleck in @pattern.flecks key i {
          <circle cx={fleck.x} cy={fleck.y} r={0.6 + F64(i % 3) * 0.4} fill="#f0c95a"/>
        }
      </g>
      if is_cut {
        <polygon points={edge} class="line" stroke="#b8ae9c" stroke-width="5"/>
      } else {
        <Facets corners={@pattern.corners}/>
      }
    </g>
  </svg>
}
