// The shelf under the workshop, from which a jar can be sold off to make room.
import widgets/dialog
import ../art/flask { Flask }
import ../game
import ../rules/shelf { Jar, most_jars }
import ../rules/shop { apothecary_price }
import ../words

action ask_to_sell_off(jar: Jar) {
  skip if running

  is_agreed = await dialog.confirm(
    "Sell jar {jar.number} to the apothecary?",
    detail: "{jar.washing.title}, {words.grains(jar.pigment.grains)}. He grinds it into pills.",
    accept: "Sell for {words.soldi(apothecary_price(jar))}",
    decline: "Keep it",
  )
  if is_agreed { game.sell_off(jar) }
}

view ShelvedJar(jar: Jar) {
  held = jar.pigment

  <li>
    <button
      class="plain"
      aria-label="Jar {jar.number}: {words.grains(held.grains)}, depth {held.depth}, purity {held.purity}"
      on.click={ask_to_sell_off(jar)}
    >
      <Flask jar={jar}/>
      <b>{words.grains(held.grains)}</b>
      <span>"depth {held.depth}"</span>
      <span>"purity {held.purity}"</span>
    </button>
  </li>
}

pub view Shelf() {
  <section class="shelf" aria-label="Your shelf" tabindex="-1">
    <p>
      if game.now.jars.is_empty() {
        "Your shelf is bare. The jars that you wash out will stand here."
      } else {
        "{game.now.jars.size} of {most_jars} jars. Choose an order to blend them for, or a jar to sell it off."
      }
    </p>
    <ul>
      for jar in game.now.jars { <ShelvedJar jar={jar}/> }
    </ul>
  </section>
}
