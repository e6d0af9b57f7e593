// Selling jars off to the apothecary.
part of shop

// The apothecary takes any jar, at a soldo and a half for a grain of perfect blue. He always pays
// something, so that even the worst offcut helps an empty purse.
pub fn apothecary_price(jar: Jar) -> Size {
  claim result >= 1

  max(1, jar.pigment.grains * jar.pigment.depth * jar.pigment.purity * 3 / 20_000)
}

// Every jar that he buys goes this way, whether it's sold by hand or left at the close.
fn hand_to_apothecary(edit books: Shop, position: Int) {
  proved require 0 <= position < books.jars.size

  jar = books.jars.remove(position)
  books.grains_to_apothecary += jar.pigment.grains
  books.purse += apothecary_price(jar)
}

// It takes the jar as it was when its price was agreed, since another tab may have drawn on it.
pub fn Shop.sell_off(edit self, chosen: Jar) {
  claim succeeds == (not old @is_finished() and (old @jars).has(chosen))
  claim every at, jar in old @jars {
    if succeeds and jar == chosen { @jars == (old @jars).without(at) }
  }

  claim if succeeds {
    @purse == old @purse + apothecary_price(chosen)
      and @grains_to_apothecary == old @grains_to_apothecary + chosen.pigment.grains
      and @jars.all(jar => jar.number != chosen.number)
  }

  claim identical(self, Shop {
    ..old self,
    jars: @jars,
    purse: @purse,
    grains_to_apothecary: @grains_to_apothecary,
  })

  if @is_finished() { fail Refusal.shop_closed }
  position = @jars.find(chosen) else fail Refusal.unavailable
  hand_to_apothecary(edit self, position)
}
