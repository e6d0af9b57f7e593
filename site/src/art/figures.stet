// The pieces that the chapel's pictures share. A figure stands on its origin and faces right.
import ../rules/judging { Part }
import ../rules/pigment { Shade }
import ./color { color_of }

// Fills its shapes with the blue that was sold, or leaves them as bare plaster.
pub view Blue(part: Part, shade: Shade?, children: view()) {
  if shade is some(sold) {
    <g class="{part.name} painted" fill="{color_of(sold)}">children()</g>
  } else {
    <g class="{part.name} sketch">children()</g>
  }
}

pub view Sky(shade: Shade?) {
  <Blue part={:sky} shade={shade}><rect width="240" height="180"/></Blue>
}

pub type Face = youth | elder | lady | king

pub view Halo() {
  <circle r="14.5" fill="#e6b949" stroke="#a87a1e" stroke-width="0.7"/>
  <circle r="12" class="line" stroke="#a87a1e" stroke-dasharray="0.1 2.4"/>
}

pub view Head(face: Face) {
  <ellipse rx="7" ry="8.6" fill="#edc49c"/>
  match face {
    :youth => <path d="M6-5C5-12-9-12-9-2Q-10 6-5 8Q-2 3-3-3Q2-3 6-5Z" fill="#94562b"/>
    :lady => <path d="M7-4C5-12-9-12-9-1L-8 10Q-3 6-4-2Q0-7 7-4Z" fill="#f6efdd"/>
    :elder => <path d="M4-8C-4-12-11-5-8 4Q-4 14 4 17Q8 10 6 4Q1 2-1 4Q-5 0-3-5Z" fill="#ece7dc"/>
    :king => {
      <path d="M-7-6Q-11 6-3 9L4 14Q8 9 6 4Q0 3-1 4Q-4 0-3-6Z" fill="#6b4226"/>
      <path d="M-8-5L-9-16-4-11 0-18 4-11 8-16 7-5Z" fill="#e6b949"/>
    }
  }
  <path d="M-0.5-1.2q1.2 1 2.4 0M4-1.2q1 1 2 0" class="line" stroke="#5b3420" stroke-width="0.7"/>
}

pub view Mantle() {
  <path d="M-5-82C-21-76-19-40-26-1Q-8 4 11-5C7-18 17-34 21-50C12-52 7-66 4-80Z"/>
}

// A standing figure, a hundred units tall. Its child is the mantle that it wears.
pub view Figure(face: Face, children: view(), ...g) {
  <g ...>
    if face != :king { <g transform="translate(2 -90)"><Halo/></g> }
    <path d="M4-3h15q4 3-1 4h-14Z" fill="#6b4226"/>
    <path d="M-9-78Q2-84 11-77L17-2Q2 1-16-2Z" fill="#b8493c"/>
    <path d="M7-77L16-64 25-69 28-62 14-54 4-64Z" fill="#c95c4a"/>
    <ellipse cx="29" cy="-67" rx="3.6" ry="3" fill="#edc49c"/>
    children()
    <path d="M-7-70Q-11-36-17-5M-3-62Q0-46 14-44M-5-48Q-2-32 10-30M-6-32Q-6-16-4-4" class="fold"/>
    <path d="M-26-1Q-8 4 11-5C7-18 17-34 21-50C12-52 7-66 4-80" class="line" stroke="#e6b949"/>
    <g transform="translate(3 -89)"><Head face={face}/></g>
  </g>
}

pub view Tree(...g) {
  <g ...>
    <path d="M-2 0L-1-26h2L2 0Z" fill="#6b4226"/>
    <path d="M0-20C-20-18-20-38-10-41C-8-54 8-54 10-41C20-38 20-18 0-20Z" fill="#47623a"/>
    <path d="M-9-30h0M-3-42h0M1-28h0M9-33h0M5-41h0" class="line" stroke="#e39a3b" stroke-width="3"/>
  </g>
}

pub view Cloud(...g) {
  <g ...><path d="M-22 0Q-20-7-11-6Q-7-15 3-10Q12-13 15-5Q23-5 24 0Z" fill="#f8f3e6"/></g>
}

pub view Star(...g) {
  <g ...>
    <path
      d="M0-7L1.2-2.8 5-5 2.8-1.2 7 0 2.8 1.2 5 5 1.2 2.8 0 7-1.2 2.8-5 5-2.8 1.2-7 0-2.8-1.2-5-5-1.2-2.8Z"
      fill="#f0c95a"
    />
  </g>
}

pub view Dove(...g) {
  <g ...>
    <path d="M-12-1Q-9-6-4-2Q-3-14 8-17Q8-8 4-1L16-1 14 5Q0 9-8 2L-15 1Z" fill="#fdfaf1"/>
  </g>
}
