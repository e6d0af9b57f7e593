// The six stories on the chapel's wall, each 240 by 180.
import ../rules/pigment { Shade }
import ./figures { Blue, Cloud, Dove, Figure, Halo, Head, Mantle, Sky, Star, Tree }

view Sheep(...g) {
  <g ...>
    <path d="M-9-8V0M-5-8V0M6-8V0M10-8V0" class="line" stroke="#54402f" stroke-width="1.8"/>
    <path
      d="M-12-7Q-19-12-13-17Q-11-23-5-21Q0-25 5-21Q13-22 14-15Q16-7 9-6Q0-3-12-7Z"
      fill="#f8f3e6"
    />
    <path d="M11-21Q17-25 22-16Q21-12 16-14L12-17 8-18Z" fill="#54402f"/>
  </g>
}

pub view Shepherd(sky: Shade?, robe: Shade?) {
  <Sky shade={sky}/>
  <Cloud transform="translate(168 36)"/>
  <Cloud transform="translate(36 26) scale(0.7)"/>
  <path d="M0 122Q50 92 110 120T240 100V180H0Z" fill="#a3a565"/>
  <path d="M0 146Q90 122 150 140T240 138V180H0Z" fill="#7f9150"/>
  <Tree transform="translate(208 124) scale(1.2)"/>
  <Tree transform="translate(22 118) scale(0.8)"/>
  <path
    d="M118 168L122 58Q124 44 133 49Q138 55 132 61"
    class="line"
    stroke="#6b4226"
    stroke-width="2.4"
  />
  <Figure face={:youth} transform="translate(86 168) scale(1.2)">
    <Blue part={:robe} shade={robe}><Mantle/></Blue>
  </Figure>
  <Sheep transform="translate(154 168) scale(-1.1 1.1)"/>
  <Sheep transform="translate(200 158) scale(-0.9 0.9)"/>
  <Sheep transform="translate(26 164)"/>
}

view Waves(...g) {
  <g ...>
    <path
      d="M-30 0q15 12 30 0q15 12 30 0q15 12 30 0q15 12 30 0q15 12 30 0q15 12 30 0q15 12 30 0q15 12 30 0q15 12 30 0v60H-30Z"
      stroke="#dfe8cf"
      stroke-width="1.2"
    />
  </g>
}

pub view Noah(sky: Shade?, robe: Shade?) {
  <Sky shade={sky}/>
  <g stroke-width="5">
    <circle cx="190" cy="150" r="80" class="line" stroke="#d4705a"/>
    <circle cx="190" cy="150" r="75" class="line" stroke="#ecc866"/>
    <circle cx="190" cy="150" r="70" class="line" stroke="#8dab72"/>
  </g>
  <path d="M176 150L204 108 214 120 222 114 246 150Z" fill="#b79a6d"/>
  <Waves fill="#6f9a84" transform="translate(15 138)"/>
  <path d="M30 130V88H88V130Z" fill="#cf9f62"/>
  <path d="M22 90L59 62 96 90Z" fill="#a8452f"/>
  <path d="M40 114V102a6 6 0 0 1 12 0V114ZM66 114V102a6 6 0 0 1 12 0V114Z" fill="#4b2f1c"/>
  <Figure face={:elder} transform="translate(120 140)">
    <Blue part={:robe} shade={robe}><Mantle/></Blue>
  </Figure>
  <path d="M8 116Q90 140 174 116Q164 166 130 168H50Q18 166 8 116Z" fill="#87552e"/>
  <path d="M14 130Q90 152 168 130M22 144Q90 162 161 144" class="fold"/>
  <Waves fill="#4d7d6c" transform="translate(0 158)"/>
  <path d="M167 43l-10 6m4-2l-5-2m8 0l-1 6" class="line" stroke="#47623a" stroke-width="2"/>
  <Dove transform="translate(184 41) scale(1.2)"/>
}

pub view Jonah(sky: Shade?, robe: Shade?) {
  <Sky shade={sky}/>
  <circle cx="208" cy="30" r="14" fill="#f0c95a"/>
  <Cloud transform="translate(46 30)"/>
  <Waves fill="#6f9a84" transform="translate(15 128)"/>
  <path d="M186 180Q190 128 240 116V180Z" fill="#cdb07a"/>
  <Tree transform="translate(222 126)"/>
  <path d="M112 132L146 100 166 146Z" fill="#8c3434"/>
  <Figure face={:elder} transform="translate(146 146) rotate(16)">
    <Blue part={:robe} shade={robe}><Mantle/></Blue>
  </Figure>
  <path
    d="M136 92C112 72 76 92 58 120Q40 128 34 100Q48 92 48 76Q34 80 29 90Q20 80 6 82Q10 98 22 102C22 176 150 186 180 140Q140 150 110 130Q128 116 136 92Z"
    fill="#56605a"
  />
  <path d="M118 135l5-6 2 9 6-6 2 8 6-6 2 8 6-6 3 7 5-7 3 7Z" fill="#f8f3e6"/>
  <circle cx="106" cy="106" r="5" fill="#f8f3e6"/>
  <circle cx="107.5" cy="106" r="2.4" fill="#2b2118"/>
  <path
    d="M98 84Q96 60 82 62M99 84Q100 56 112 60M98 84V56"
    class="line"
    stroke="#f8f3e6"
    stroke-width="2"
  />
  <path d="M88 112Q80 126 88 140M78 116Q72 128 78 140" class="fold"/>
  <Waves fill="#4d7d6c" transform="translate(0 156)"/>
}

view Donkey(...g) {
  <g ...>
    <path
      d="M-26-30L-31 0M-18-30L-15 0M16-30L13 0M23-30L30-2M-32-42Q-40-36-38-22"
      class="line"
      stroke="#7d7064"
      stroke-width="4.5"
    />
    <path
      d="M-33-38Q-32-52-16-51H16L32-66 30-82 37-70 41-82 42-67 56-52Q54-44 47-47L38-51 27-28Q0-18-26-25Q-34-28-33-38Z"
      fill="#95877a"
    />
    <circle cx="43" cy="-60" r="1.4" fill="#2b2118"/>
  </g>
}

pub view Flight(sky: Shade?, robe: Shade?) {
  <Sky shade={sky}/>
  <path d="M0 104L18 76 34 80 52 118 120 128 170 112 196 70 214 66 240 98V180H0Z" fill="#c2a173"/>
  <path d="M18 76L24 122M196 70L204 118M214 66L222 104" class="fold"/>
  <path d="M0 150Q120 134 240 150V180H0Z" fill="#dcc08c"/>
  <Tree transform="translate(26 80) scale(0.7)"/>
  <Tree transform="translate(208 70) scale(0.6)"/>
  <Donkey transform="translate(88 170)"/>
  <g transform="translate(85 59)"><Halo/></g>
  <Blue part={:robe} shade={robe}>
    <path d="M85 48C72 48 74 64 72 72C60 88 62 116 62 146Q86 156 108 144C110 120 106 92 96 72C96 60 97 48 85 48Z"/>
  </Blue>
  <path d="M74 84Q70 116 72 144M82 112Q82 130 85 147M96 110Q100 128 98 144" class="fold"/>
  <path d="M62 146Q86 156 108 144" class="line" stroke="#e6b949"/>
  <g transform="translate(87 61) scale(0.9)"><Head face={:lady}/></g>
  <path d="M78 102Q80 90 98 86L102 96Q90 108 78 102Z" fill="#f6efdd"/>
  <g transform="translate(101 86) scale(0.6)"><Halo/><Head face={:youth}/></g>
  <path d="M140 120Q156 132 174 116" class="line" stroke="#6b4226"/>
  <Figure face={:elder} transform="translate(186 170)"><g fill="#d79b3c"><Mantle/></g></Figure>
}

pub view Kings(sky: Shade?, robe: Shade?) {
  <Sky shade={sky}/>
  for i in 0..7 {
    <Star transform="translate({16 + i * 23} {12 + i * 17 % 28}) scale(0.4)"/>
  }
  <Star transform="translate(202 30) scale(2.4)"/>
  <path
    d="M202 52V88M194 50L186 80M210 50L218 80"
    class="line"
    stroke="#f0c95a"
    stroke-dasharray="1 4"
  />
  <path d="M0 138Q60 116 130 134T240 128V180H0Z" fill="#a98b5e"/>
  <path d="M184 140V110H228V140Z" fill="#dcc08c"/>
  <path d="M177 112L206 94 235 112Z" fill="#87552e"/>
  <path d="M198 140V124a8 8 0 0 1 16 0V140Z" fill="#f0c95a"/>
  <path d="M0 160Q120 144 240 162V180H0Z" fill="#c2a173"/>
  <Figure face={:king} transform="translate(32 168) scale(0.95)">
    <g fill="#5e7d49"><Mantle/></g>
  </Figure>
  <Figure face={:king} transform="translate(80 170)"><g fill="#d79b3c"><Mantle/></g></Figure>
  <Figure face={:king} transform="translate(134 174) scale(1.1)">
    <Blue part={:robe} shade={robe}><Mantle/></Blue>
  </Figure>
  <path d="M160 98V90Q167 82 174 90V98Z" fill="#e6b949"/>
}

view Loggia() {
  <path d="M126 156V34H240V156Z" fill="#e2a78c"/>
  <path d="M120 26H240V36H120Z" fill="#f3e6cb"/>
  <path
    d="M138 156V84Q140 54 183 44Q226 54 228 84V156Z"
    fill="#7c3a32"
    stroke="#f3e6cb"
    stroke-width="3"
  />
}

pub view Annunciation(sky: Shade?, robe: Shade?) {
  <Sky shade={sky}/>
  <Tree transform="translate(108 124)"/>
  <path d="M0 120H130V160H0Z" fill="#d9b99a"/>
  <Loggia/>
  <path d="M0 154H240V180H0Z" fill="#b9774f"/>
  <path d="M54 96C40 64 22 52 6 48C6 84 18 118 46 128Z" fill="#e6b949"/>
  <path d="M52 100C40 80 30 72 20 68C22 92 30 112 46 122Z" fill="#d4705a"/>
  <Figure face={:youth} transform="translate(60 170)"><g fill="#f6efdd"><Mantle/></g></Figure>
  <path d="M114 158V130M114 146l-6-9M114 142l6-7" class="line" stroke="#47623a" stroke-width="1.4"/>
  <path d="M114 129h0M107 136h0M121 134h0" class="line" stroke="#fdfaf1" stroke-width="6"/>
  <path d="M110 154h8q7 10 0 17h-8q-7-7 0-17Z" fill="#e6b949"/>
  <path d="M30 0L74 26M44 0L78 22M18 0L72 31" class="line" stroke="#f0c95a"/>
  <Dove transform="translate(94 36) scale(-1 1) rotate(-20)"/>
  <Figure face={:lady} transform="translate(184 172) scale(-1.1 1.1)">
    <Blue part={:robe} shade={robe}><Mantle/></Blue>
  </Figure>
}
