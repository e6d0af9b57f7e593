// A glass jar of pigment, with its number on the stopper.
import ../rules/shelf { Jar }
import ./color { color_of }

pub view Flask(jar: Jar) {
  level = 58.0 - min(36.0, F64(jar.pigment.grains).sqrt() * 3.6)

  <svg class="flask" viewBox="0 0 56 66" aria-hidden="true">
    <path
      class="contents"
      d="M7 {level}Q28 {level - 7.0} 49 {level}V58Q49 64 43 64H13Q7 64 7 58Z"
      fill="{color_of(jar.pigment.shade())}"
    />
    <path
      d="M16 14Q6 16 6 24V58Q6 65 13 65H43Q50 65 50 58V24Q50 16 40 14Z"
      class="line"
      stroke="#8a938e"
      stroke-width="1.5"
    />
    <path d="M12 26V54" class="line" stroke="#ffffff" stroke-width="2.5" opacity="0.55"/>
    <rect x="14" width="28" height="15" rx="3" fill="#7b4f2e"/>
    <text x="28" y="12" text-anchor="middle" font-size="13" font-weight="bold" fill="#fdf6e0">
      "{jar.number}"
    </text>
  </svg>
}
