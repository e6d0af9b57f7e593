// The chapel's east wall. A picture is a red underdrawing until its painter has some blue.
import ../rules/judging { Part }
import ../rules/orders { Picture }
import ../rules/pigment { Shade }
import ../rules/shop { Sale }
import ./sanctuary
import ./scenes

fn blue_sold(sales: [Sale], picture: Picture, part: Part) -> Shade? {
  sale = try sales.first_where(sale => sale.order.picture == picture and sale.order.part == part)
  sale.jar.shade()
}

table size_of(picture: Picture) -> (Int, Int) {
  :vault   => (840, 190)
  :madonna => (200, 250)
  else     => (240, 180)
}

// The left edge, top edge and width that a picture has on the wall.
table place_of(picture: Picture) -> (Int, Int, Int) {
  :vault        => (30, 24, 840)
  :shepherd     => (36, 236, 196)
  :noah         => (247, 236, 196)
  :jonah        => (457, 236, 196)
  :flight       => (668, 236, 196)
  :kings        => (36, 404, 264)
  :annunciation => (600, 404, 264)
  :madonna      => (354, 388, 192)
}

pub view Fresco(picture: Picture, sales: [Sale], ...svg) {
  live sky = blue_sold(sales, picture, :sky)
  live robe = blue_sold(sales, picture, :robe)

  (width, height) = size_of(picture)
  <svg viewBox="0 0 {width} {height}" data-picture={picture.name} ...>
    <g class="fresco" class.sketch={@sky is none and @robe is none}>
      match picture {
        :shepherd => <scenes.Shepherd sky={@sky} robe={@robe}/>
        :noah => <scenes.Noah sky={@sky} robe={@robe}/>
        :jonah => <scenes.Jonah sky={@sky} robe={@robe}/>
        :flight => <scenes.Flight sky={@sky} robe={@robe}/>
        :kings => <scenes.Kings sky={@sky} robe={@robe}/>
        :annunciation => <scenes.Annunciation sky={@sky} robe={@robe}/>
        :vault => <sanctuary.Vault sky={@sky}/>
        :madonna => <sanctuary.Madonna robe={@robe}/>
      }
    </g>
  </svg>
}

view Masonry() {
  <rect width="900" height="700" fill="#3a2c22"/>
  <path d="M12 700V214A438 206 0 0 1 888 214V700Z" fill="#e4d3b0"/>
  <path
    d="M21 680V214A429 198 0 0 1 879 214V680M21 224H879"
    fill="none"
    stroke="#a8452f"
    stroke-width="11"
  />
  <path
    d="M21 680V214A429 198 0 0 1 879 214V680M21 224H879"
    class="line"
    stroke="#f0d9a0"
    stroke-width="4"
    stroke-dasharray="0.1 11"
  />
  for i in 0..10 {
    <rect
      x={37 + i * 83}
      y="618"
      width="78"
      height="46"
      fill={if i % 2 == 0 { "#7d8a68" } else { "#a8604a" }}
    />
  }
  <path d="M0 674H900V700H0Z" fill="#7b4a33"/>
}

view Candle(x: Int, is_lit: Bool) {
  <g transform="translate({x} 628)">
    <path d="M-10 0L-2-8V-40L-8-46H8L2-40V-8L10 0Z" fill="#b98a2a"/>
    <rect x="-3" y="-92" width="6" height="46" fill="#fdfaf1"/>
    if is_lit {
      <circle class="glow" cy="-102" r="17" fill="#ffe9a0"/>
      <path d="M0-112Q8-98 0-93Q-8-98 0-112Z" fill="#f2a230"/>
    }
  </g>
}

view Altar(is_lit: Bool) {
  <path d="M322 636H578V690H322Z" fill="#8f2f2a"/>
  <path d="M312 628H588V648H312Z" fill="#fdfaf1"/>
  <path d="M450 656V682M440 665H460M314 648H586" class="line" stroke="#e6b949" stroke-width="3"/>
  <Candle x={330} is_lit={is_lit}/>
  <Candle x={570} is_lit={is_lit}/>
}

pub view Wall(sales: [Sale]) {
  <svg
    class="wall"
    viewBox="0 0 900 700"
    role="img"
    aria-label="The chapel wall, with {sales.size.with_noun("blue", "blues")} of yours"
  >
    <Masonry/>
    for picture in Picture.all {
      (x, y, width) = place_of(picture)
      height = width * size_of(picture).1 / size_of(picture).0
      if picture is not (:vault | :madonna) {
        <rect x={x - 3} y={y - 3} width={width + 6} height={height + 6} fill="#b98a4a"/>
      }
      <Fresco picture={picture} sales={sales} x={x} y={y} width={width} height={height}/>
    }
    <Altar is_lit={sales.any(sale => sale.order.picture == :madonna)}/>
  </svg>
}
