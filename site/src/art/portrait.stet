// The painters' faces, and the world as each of them sees it.
import ../rules/judging { Eye, Painter }
import ../rules/pigment
import ./color { color_of }

table coat_of(painter: Painter) -> Literal {
  :bartolo  => "#6f5138"
  :nanni    => "#5e7d49"
  :taddeo   => "#43302c"
  :lucia    => "#a8452f"
  :caterina => "#26222b"
}

view Headwear(painter: Painter) {
  match painter {
    :bartolo => {
      <path
        d="M17 22Q14 27 17 32M43 22Q46 27 43 32"
        class="line"
        stroke="#ece7dc"
        stroke-width="4"
      />
      <path d="M29 29a4.5 4.5 0 1 0 0 .1h2a4.5 4.5 0 1 0 0-.1" class="line" stroke="#43302c"/>
    }
    :nanni => {
      <path d="M14 38Q9 12 30 11Q51 12 46 38Q40 34 40 23Q30 25 20 22Q20 34 14 38Z" fill="#b8702e"/>
      <path d="M16 18Q18 3 38 6Q46 10 44 19Q30 13 16 18Z" fill="#5e7d49"/>
    }
    :taddeo => {
      <path d="M17 31Q18 50 30 53Q42 50 43 31Q40 43 30 42Q20 43 17 31Z" fill="#55463c"/>
      <path d="M13 23Q10 6 30 6Q50 6 48 22L52 46 45 44 42 23Q28 17 13 23Z" fill="#b8392f"/>
    }
    :lucia => {
      <path d="M15 40Q8 10 30 10Q52 10 45 40Q42 26 30 18Q18 26 15 40Z" fill="#7a3f22"/>
      <path
        d="M17 21Q30 8 43 21"
        class="line"
        stroke="#fdfaf1"
        stroke-width="2.4"
        stroke-dasharray="0.1 3.6"
      />
    }
    :caterina => {
      <ellipse cx="30" cy="31" rx="13.5" ry="14.5" class="line" stroke="#fdfaf1" stroke-width="5"/>
      <path d="M8 54Q6 6 30 7Q54 6 52 54L45 48Q48 16 30 16Q12 16 15 48Z" fill="#26222b"/>
    }
  }
}

pub view Portrait(painter: Painter) {
  <svg class="portrait" viewBox="0 0 60 60" aria-hidden="true">
    <rect width="60" height="60" fill="#dfc27a"/>
    <path d="M4 60Q8 46 24 44H36Q52 46 56 60Z" fill={coat_of(painter)}/>
    <ellipse cx="30" cy="29" rx="13.5" ry="17" fill="#f0c9a2" stroke="#c99a70" stroke-width="0.6"/>
    <path d="M24.5 29h0M35.5 29h0" class="line" stroke="#2b2118" stroke-width="2.6"/>
    <path d="M30 30l-1.5 5h2.5M26.5 38.5q3.5 2 7 0" class="line" stroke="#a8604a"/>
    <Headwear painter={painter}/>
  </svg>
}

// Every depth of blue, in as many bands as this eye can tell apart.
pub view Eyesight(eye: Eye) {
  <svg
    class="eyesight"
    viewBox="0 0 100 1"
    preserveAspectRatio="none"
    shape-rendering="crispEdges"
    aria-hidden="true"
  >
    for band in 0..100.ceil_div(eye) {
      <rect
        x={band * eye}
        width={eye}
        height="1"
        fill="{color_of(pigment.shade(band * eye + eye / 2, 95))}"
      />
    }
  </svg>
}
