// The town's seven small works, each 240 by 180. Any of them may ask for a sky or for a robe, so
// each has both. The one that wasn't commissioned is gilded, or painted green.
import ../rules/commissions { Commission }
import ../rules/judging { Part }
import ../rules/pigment { Shade }
import ./figures { Blue, Cloud, Dove, Face, Figure, Halo, Head, Mantle, Star, Tree }

data Paint { part: Part, shade: Shade? }

view Area(part: Part, paint: Paint, children: view()) {
  if part == paint.part {
    <Blue part={part} shade={paint.shade}>children()</Blue>
  } else {
    <g fill={if part == :sky { "#f0d9a0" } else { "#5e7d49" }}>
      children()
    </g>
  }
}

view Robed(face: Face, paint: Paint, ...g) {
  <g ...><Figure face={face}><Area part={:robe} paint={paint}><Mantle/></Area></Figure></g>
}

view InnSign(paint: Paint) {
  <path d="M0 0H22V180H0Z" fill="#b9774f"/>
  <path d="M0 30H22M0 60H22M0 90H22M0 120H22M0 150H22" class="fold"/>
  <path
    d="M22 18H208q14 0 12-9q-4-6-9 0M22 62Q50 54 54 18M84 18V36M180 18V36"
    class="line"
    stroke="#3a2c22"
    stroke-width="4"
  />
  <rect x="60" y="34" width="144" height="136" rx="10" fill="#6b4226"/>
  <Area part={:sky} paint={paint}><rect x="68" y="42" width="128" height="120" rx="5"/></Area>
  <path d="M68 144Q130 128 196 146V162H68Z" fill="#a98b5e"/>
  <Star transform="translate(168 70) scale(2.8)" stroke="#a87a1e" stroke-width="0.3"/>
  <path d="M134 156L138 66" class="line" stroke="#6b4226" stroke-width="2.4"/>
  <Robed face={:elder} paint={paint} transform="translate(107 156)"/>
}

view Banner(paint: Paint) {
  <path d="M120 4V180M56 22H184" class="line" stroke="#6b4226" stroke-width="5"/>
  <path
    d="M56 22L120 5 184 22M56 22V92M184 22V92"
    class="line"
    stroke="#a87a1e"
    stroke-width="1.5"
  />
  <path d="M56 90l5 16H51ZM184 90l5 16H179Z" fill="#e6b949"/>
  <path d="M66 20H174V174L156 158 138 174 120 158 102 174 84 158 66 174Z" fill="#8f2f2a"/>
  <Area part={:sky} paint={paint}><rect x="74" y="29" width="92" height="120"/></Area>
  <path d="M74 138H166V149H74Z" fill="#c2a173"/>
  <path d="M132 76h8l8 42H136Z" fill="#d4705a"/>
  <path d="M129 116H162L158 144H133Z" fill="#87552e"/>
  <path d="M130 124H161M132 137H159" class="fold"/>
  <Robed face={:youth} paint={paint} transform="translate(105 143)"/>
}

view Chest(paint: Paint) {
  <path d="M22 156h30l-6 16H18ZM218 156H188l6 16h28Z" fill="#4b2f1c"/>
  <path d="M18 50H222V150H18Z" fill="#87552e"/>
  <path d="M10 54V44Q24 24 52 24H188Q216 24 230 44V54ZM12 146H228V158H12Z" fill="#6b4226"/>
  <Area part={:sky} paint={paint}><rect x="40" y="61" width="160" height="78"/></Area>
  <path d="M40 124Q120 110 200 124V139H40Z" fill="#a3a565"/>
  <Tree transform="translate(60 128) scale(0.8)"/>
  <Tree transform="translate(180 128) scale(0.8)"/>
  <Robed face={:lady} paint={paint} transform="translate(100 135) scale(0.68)"/>
  <Figure face={:youth} transform="translate(140 135) scale(-0.68 0.68)">
    <g fill="#d79b3c"><Mantle/></g>
  </Figure>
  <path
    d="M40 61H200V139H40ZM29 64V136M211 64V136M16 45H224"
    class="line"
    stroke="#e6b949"
    stroke-width="2.5"
  />
}

view Shrine(paint: Paint) {
  <path d="M0 50H56M184 70H240M0 110H56M184 130H240M28 50V110M212 70V130" class="fold"/>
  <path d="M66 160V38L120 12 174 38V160Z" fill="#c9b48c"/>
  <path d="M52 38L120 3 188 38 183 45 120 14 57 45Z" fill="#a8452f"/>
  <Area part={:sky} paint={paint}><path d="M80 158V72a40 40 0 0 1 80 0V158Z"/></Area>
  <Robed face={:lady} paint={paint} transform="translate(119 156) scale(1.08)"/>
  <path d="M54 158H186V166L174 174H66L54 166Z" fill="#9c8662"/>
  <path d="M166 134h6v24h-6ZM68 134h6v24H68Z" fill="#fdfaf1"/>
  <path d="M169 120q7 10 0 14q-7-4 0-14ZM71 120q7 10 0 14q-7-4 0-14Z" fill="#f2a230"/>
}

view Tray(paint: Paint) {
  <path
    d="M142 7L181 29 203 68V112L181 151 142 173H98L59 151 37 112V68L59 29 98 7Z"
    fill="#b98a2a"
  />
  <Area part={:sky} paint={paint}><circle cx="120" cy="90" r="73"/></Area>
  <path d="M58 128Q120 114 182 128A73 73 0 0 1 58 128Z" fill="#a3a565"/>
  <Dove transform="translate(154 62)"/>
  <Robed face={:lady} paint={paint} transform="translate(102 144)"/>
  <g transform="translate(157 115) scale(-0.7 0.7)"><Halo/><Head face={:youth}/></g>
  <path d="M128 124Q138 112 153 121V126Z" fill="#f6efdd"/>
  <path d="M124 122H168Q166 138 156 139l4 5H132l4-5Q126 138 124 122Z" fill="#87552e"/>
  <circle cx="120" cy="90" r="74" class="line" stroke="#8f2f2a" stroke-width="4"/>
}

view Book(paint: Paint) {
  <rect x="10" y="20" width="220" height="146" rx="5" fill="#7c3a32"/>
  <path d="M120 22Q70 8 18 16V158Q70 152 120 162Q170 152 222 158V16Q170 8 120 22Z" fill="#fdfaf1"/>
  <path d="M120 22V162" class="fold"/>
  <Area part={:sky} paint={paint}><rect x="30" y="30" width="78" height="114"/></Area>
  <path d="M30 128Q70 118 108 130V144H30Z" fill="#a3a565"/>
  <Robed face={:king} paint={paint} transform="translate(66 139) scale(0.95)"/>
  <path d="M30 30H108V144H30Z" class="line" stroke="#b98a2a" stroke-width="2.5"/>
  <path d="M132 32h28v30H132ZM116 161h8v17l-4-5-4 5Z" fill="#b8493c"/>
  <path d="M140 38V56Q154 56 154 47T140 38" class="line" stroke="#e6b949" stroke-width="3"/>
  <path
    d="M166 36h44M166 47h44M166 58h44M132 72h78M132 84h78M132 96h78M132 108h78M132 120h78M132 132h46"
    class="line"
    stroke="#54402f"
    stroke-width="3"
    stroke-dasharray="9 6 4 6 14 6"
  />
}

view Shield(paint: Paint) {
  <path d="M34 174L202 8M206 174L38 8" class="line" stroke="#6b4226" stroke-width="4"/>
  <path d="M198 12L234 34 212 34 220 54 182 28ZM42 12L6 34 28 34 20 54 58 28Z" fill="#b8493c"/>
  <Area part={:sky} paint={paint}>
    <path d="M62 22Q120 6 178 22V96Q178 146 120 172Q62 146 62 96Z"/>
  </Area>
  <Cloud transform="translate(152 42) scale(0.7)"/>
  <path d="M78 141Q120 124 162 141Q148 160 120 172Q92 160 78 141Z" fill="#a98b5e"/>
  <path d="M146 72V132M139 84h14" class="line" stroke="#7d7064" stroke-width="3"/>
  <Robed face={:youth} paint={paint} transform="translate(115 146) scale(1.05)"/>
  <path
    d="M62 22Q120 6 178 22V96Q178 146 120 172Q62 146 62 96Z"
    class="line"
    stroke="#b98a2a"
    stroke-width="6"
  />
}

// Like a fresco, it's a red underdrawing until it has its blue.
pub view TownWork(commission: Commission, shade: Shade?, ...svg) {
  paint = Paint { part: commission.terms.part, shade }

  <svg viewBox="0 0 240 180" data-work={commission.work.name} ...>
    <g class.sketch={shade is none}>
      <rect width="240" height="180" fill="#e4d3b0"/>
      match commission.work {
        :inn_sign => <InnSign paint={paint}/>
        :banner => <Banner paint={paint}/>
        :chest => <Chest paint={paint}/>
        :shrine => <Shrine paint={paint}/>
        :tray => <Tray paint={paint}/>
        :book => <Book paint={paint}/>
        :shield => <Shield paint={paint}/>
      }
    </g>
  </svg>
}
