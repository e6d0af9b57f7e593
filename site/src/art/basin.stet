// The basin of lye in which the dough is worked, and a bowl for each washing.
import ../rules/batch { Batch, Washing }
import ../rules/pigment
import ./color { color_of }
import ./mortar { Bench }

view Bowl(washing: Washing, batch: Batch) {
  <g transform="translate({52 + Int(washing) * 74} 246)">
    <ellipse cy="27" rx="26" ry="7" fill="#1d1008" opacity="0.35"/>
    <path d="M-32 0Q-28 30 0 30Q28 30 32 0Z" fill="#e4d8bd"/>
    <ellipse rx="32" ry="13" fill="#c9bb9b" stroke="#f8f1de" stroke-width="3"/>
    if Int(washing) < batch.washings {
      <ellipse
        class="settled"
        cy="1"
        rx="28"
        ry="10"
        fill="{color_of(batch.powder.yield_of(washing).shade())}"
      />
    }
  </g>
}

pub view Basin(batch: Batch, ...svg) {
  // The dough shows the blue that it has yet to give, and the lye the one that it gave last.
  dough =
    batch.next_washing().map(next => batch.powder.yield_of(next).shade()) else pigment.shade(40, 0)
  <svg viewBox="0 0 400 290" role="presentation" ...>
    <Bench/>
    <ellipse cx="204" cy="204" rx="118" ry="18" fill="#1d1008" opacity="0.4"/>
    <path d="M46 106Q70 210 200 212Q330 210 354 106Z" fill="#e4d8bd"/>
    <path
      d="M72 156Q200 222 328 156"
      class="line"
      stroke="#5e7d49"
      stroke-width="6"
      stroke-dasharray="8 13"
    />
    <ellipse cx="200" cy="106" rx="152" ry="60" fill="#c9bb9b" stroke="#f8f1de" stroke-width="7"/>
    <ellipse cx="200" cy="114" rx="132" ry="47" fill="#d5dcd2"/>
    if Washing.all.get(batch.washings - 1) is some(last) {
      <ellipse
        class="cloud"
        key={batch.washings}
        cx="200"
        cy="114"
        rx="132"
        ry="47"
        fill="{color_of(batch.powder.yield_of(last).shade())}"
      />
    }
    <g class="line" stroke="#ffffff" opacity="0.35">
      <ellipse cx="200" cy="118" rx="66" ry="21"/>
      <ellipse cx="200" cy="117" rx="98" ry="33" stroke-dasharray="90 30"/>
    </g>
    <g class.working={batch.washings > 0} key={batch.washings}>
      <path
        d="M156 120Q154 90 184 86Q202 76 222 88Q246 92 244 120Q200 142 156 120Z"
        fill="{color_of(dough)}"
        stroke="#10142e"
        stroke-opacity="0.4"
      />
      <path d="M172 112Q186 98 204 108M196 122Q216 120 228 106" class="fold"/>
      <path d="M180 98L124 18M220 98L280 18" class="line" stroke="#c39257" stroke-width="8"/>
    </g>
    for washing in Washing.all { <Bowl washing={washing} batch={batch}/> }
  </svg>
}
