// The bronze mortar, in which the lumps get smaller with each turn of the pestle.
import random
import ../rules/batch { Powder }
import ../rules/pigment
import ./color { color_of }
import ./rock { Point, outline, points_of, polar }

data Lump { place: Point, corners: List<Point>, is_blue: Bool }

fn lumps_of(powder: Powder) -> List<Lump> {
  var rng = random.stream(powder.stone.outside.shape, powder.turns)
  radius = 25.0 / (1.0 + F64(powder.turns).pow(1.3) * 0.8)
  lumps = List.filled_by(12 + min(powder.turns, 5) * 26, _ => {
    spot = polar(rng.float(), rng.float().sqrt() * (102.0 - radius))
    Lump {
      place: Point { x: spot.x, y: spot.y * 0.5 - radius * 0.3 },
      corners: outline(edit rng, 6, radius * (0.6 + rng.float() * 0.6)),
      is_blue: rng.below(100) < 40 + powder.stone.heart.richness * 6 / 10,
    }
  })

  lumps.sorted_by(lump => lump.place.y.to_int_clamped(-99, 99))
}

pub view Bench() {
  <rect width="400" height="290" fill="#3a2c22"/>
  <circle cx="170" cy="120" r="190" fill="#ffd98a" opacity="0.05"/>
  <circle cx="170" cy="120" r="130" fill="#ffd98a" opacity="0.05"/>
  <rect y="170" width="400" height="120" fill="#85562f"/>
  <path d="M0 196H400M0 230H400M0 270H400" class="fold"/>
}

pub view Mortar(powder: Powder, ...svg) {
  blue = color_of(pigment.shade(powder.depth(), 92))
  <svg viewBox="0 0 400 290" role="presentation" ...>
    <Bench/>
    <ellipse cx="206" cy="256" rx="112" ry="20" fill="#1d1008" opacity="0.4"/>
    <path d="M136 228Q130 250 118 254Q200 280 282 254Q270 250 264 228Z" fill="#77551f"/>
    <path d="M66 124Q72 246 200 248Q328 246 334 124Z" fill="#a47a30"/>
    <path d="M334 124Q328 246 200 248Q294 226 300 124Z" fill="#8a6426"/>
    <path
      d="M92 188Q200 250 308 188"
      class="line"
      stroke="#e2bd68"
      stroke-width="4"
      stroke-dasharray="0.1 11"
    />
    <ellipse cx="200" cy="124" rx="130" ry="72" fill="#54390f" stroke="#d9b25c" stroke-width="9"/>
    <ellipse
      class="powder"
      cx="200"
      cy="136"
      rx="104"
      ry="54"
      fill="{color_of(powder.yield_of(:first).shade())}"
      opacity={min(1.0, F64(powder.turns) / 3.0)}
    />
    <g class="lumps" key={powder.turns}>
      for i, lump in lumps_of(powder) key i {
        <polygon
          class.calcite={not lump.is_blue}
          transform="translate({200.0 + lump.place.x} {136.0 + lump.place.y})"
          points={points_of(lump.corners)}
          fill="{blue}"
        />
      }
    </g>
    <g class.turning={powder.turns > 0} key={powder.turns}>
      <g transform="translate(252 140) rotate(30)">
        <path d="M-21-8Q-12-50-9-122H9Q12-50 21-8Q22 10 0 11Q-22 10-21-8Z" fill="#c79d48"/>
        <circle cy="-126" r="14" fill="#d9b25c"/>
        <path d="M-4-104Q-6-56-12-22" class="line" stroke="#f3dc9c" stroke-width="3"/>
        if powder.turns > 0 {
          <path d="M21-8Q22 10 0 11Q-22 10-21-8Q0 0 21-8Z" fill="{blue}"/>
        }
      </g>
    </g>
  </svg>
}
