// What the outfitter sells.
import ../rules/tools { Tool }

view Sieve(threads: Int, cloth: Literal) {
  <path d="M14 34V46A36 20 0 0 0 86 46V34Z" fill="#9a683d"/>
  <ellipse cx="50" cy="34" rx="36" ry="20" fill={cloth}/>
  for thread in 1..threads {
    offset = F64(thread) * 2.0 / F64(threads) - 1.0
    reach = (1.0 - offset * offset).sqrt()
    <path
      d="M{50.0 + 36.0 * offset} {34.0 - 20.0 * reach}v{40.0 * reach}M{50.0 - 36.0 * reach} {34.0 + 20.0 * offset}h{72.0 * reach}"
      stroke="#54402f"
      stroke-width={7.0 / F64(threads)}
    />
  }
  <ellipse cx="50" cy="34" rx="36" ry="20" class="line" stroke="#c39257" stroke-width="4"/>
}

view Galley() {
  <path d="M50 54V6M22 40L72 4" class="line" stroke="#54402f" stroke-width="2"/>
  <path d="M24 40L70 7Q80 28 70 46Z" fill="#b8493c"/>
  <path d="M6 44Q50 58 94 42Q84 64 66 64H32Q14 62 6 44Z" fill="#87552e"/>
  <path
    d="M32 56l-7 12M44 57l-7 12M56 57l-7 12M68 56l-7 12"
    class="line"
    stroke="#d5a93c"
    stroke-width="1.6"
  />
}

view Camel() {
  <path
    d="M28 40L24 68M35 42L37 68M56 42L53 68M62 40L67 68M62 36Q78 42 78 16"
    class="line"
    stroke="#c39257"
    stroke-width="5"
  />
  <path
    d="M20 36Q22 14 34 18Q42 28 48 18Q60 12 68 38Q46 54 20 36ZM74 12Q82 6 92 16Q86 22 76 20Z"
    fill="#c39257"
  />
  <path d="M33 20H53V44H33Z" fill="#b8493c" stroke="#e6b949" stroke-width="1.5"/>
  <path d="M35 20L37 11 46 8 52 14 51 20Z" fill="#1c36ad"/>
}

pub view Ware(tool: Tool) {
  <svg viewBox="0 0 100 72" aria-hidden="true">
    match tool {
      :horsehair => <Sieve threads={8} cloth="#cdb993"/>
      :linen => <Sieve threads={14} cloth="#e9dfc6"/>
      :silk => <Sieve threads={26} cloth="#ffffff"/>
      :galley => <Galley/>
      :caravan => <Camel/>
    }
  </svg>
}
