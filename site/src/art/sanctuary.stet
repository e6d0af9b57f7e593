// The chapel's two great works: the vault, 840 by 190, and the altarpiece, 200 by 250.
import ../rules/pigment { Shade }
import ./figures { Blue, Dove, Halo, Head, Star }

// Staggered rows of stars, inside the vault's ellipse and clear of the medallion.
fn star_places() -> List<(Int, Int)> {
  var places = List<(Int, Int)>()
  for row in 0..6 {
    for column in -10..=10 {
      (across, up) = (column * 44 + row % 2 * 22, 18 + row * 29)
      is_inside = (F64(across) / 400.0).hypot(F64(up) / 176.0) < 1.0
      is_clear = F64(across).hypot(F64(up - 92)) > 62.0
      if is_inside and is_clear { places.push((420 + across, 190 - up)) }
    }
  }

  places
}

pub view Vault(sky: Shade?) {
  <Blue part={:sky} shade={sky}><path d="M0 190A420 190 0 0 1 840 190Z"/></Blue>
  for i, (x, y) in star_places() key i { <Star transform="translate({x} {y})"/> }
  <circle cx="420" cy="98" r="44" fill="#e6b949" stroke="#a8452f" stroke-width="5"/>
  <circle
    cx="420"
    cy="98"
    r="36"
    class="line"
    stroke="#a87a1e"
    stroke-width="2"
    stroke-dasharray="0.1 5"
  />
  <Dove transform="translate(419 106) scale(1.8)"/>
}

view Throne() {
  <path d="M38 236V112Q100 84 162 112V236Z" fill="#a8392f"/>
  <path
    d="M46 200V118Q100 94 154 118V200"
    class="line"
    stroke="#e6b949"
    stroke-width="2"
    stroke-dasharray="0.1 5"
  />
  <path d="M28 238V106L34 90 40 106V238ZM160 238V106L166 90 172 106V238Z" fill="#f3e6cb"/>
  <path d="M18 230H182V246H18Z" fill="#5e7d49"/>
}

pub view Madonna(robe: Shade?) {
  <path d="M4 247V78L100 5 196 78V247Z" fill="#e6b949" stroke="#96691a" stroke-width="6"/>
  <path
    d="M14 240V83L100 18 186 83V240"
    class="line"
    stroke="#a87a1e"
    stroke-width="2"
    stroke-dasharray="0.1 5"
  />
  <Throne/>
  <g transform="translate(98 74) scale(2.3)"><Halo/></g>
  <Blue part={:robe} shade={robe}>
    <path
      d="M98 51C76 51 76 78 74 96C54 110 54 150 50 176C42 196 46 220 38 234Q70 244 100 236Q134 244 162 232C152 216 158 194 148 174C146 146 142 110 121 97C120 78 121 51 98 51Z"
      stroke="#f0c95a"
      stroke-width="1.4"
    />
  </Blue>
  <path
    d="M70 116Q62 146 70 164M62 184Q66 210 56 232M78 186Q100 214 128 184M80 204Q100 228 124 206M140 186Q136 210 146 230"
    class="fold"
  />
  <path d="M88 92H110L106 150H94Z" fill="#b8493c" stroke="#f0c95a"/>
  <g transform="translate(100 78) rotate(10) scale(1.8)"><Head face={:lady}/></g>
  <Star transform="translate(76 116) scale(0.9)"/>
  <path d="M112 134Q132 128 134 150Q134 174 108 174L94 172 96 160 108 156Z" fill="#f6efdd"/>
  <g transform="translate(123 122) scale(-1.1 1.1)"><Halo/><Head face={:youth}/></g>
  <path d="M114 142L103 134M88 163L104 166" class="line" stroke="#edc49c" stroke-width="6"/>
}
