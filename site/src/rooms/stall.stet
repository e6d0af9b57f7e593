// The stone dealer's stall, where only the outsides show.
import ../art/rock { Rock }
import ../game
import ../rules/shop { days_at_market }
import ../rules/stones { Outside }
import ../words

fn nearest_five(number: Int) -> Int { (number + 2) / 5 * 5 }

view StoneForSale(stone: Outside, position: Int) {
  price = stone.price()
  label = if price == 0 { "Take it free" } else { "Buy for {words.soldi(price)}" }

  <li class="stone">
    <div class="cloth" style.--size={(F64(stone.grains) / 460.0).cbrt()}>
      <Rock shape={stone.shape} richness={stone.richness} depth={stone.depth}/>
    </div>
    <h3>{stone.source.title}</h3>
    <p>{words.grains(stone.grains)}</p>
    <p class="muted">"Looks about {nearest_five(stone.richness)}% blue"</p>
    <p class="muted">"Depth near {nearest_five(stone.depth)}"</p>
    <button
      class.primary={price > 0}
      aria-label="{label}, stone {position + 1}"
      disabled={game.now.purse < price}
      on.click={game.buy_stone(stone)}
    >
      {label}
    </button>
  </li>
}

pub view Stall() {
  if game.now.grains_bought == 0 {
    <p class="welcome">
      "You are the town's color seller, and the chapel is bare. Turn rough lapis into the blues that its painters order, and the prior will reward you if it's done before the feast."
    </p>
  }
  <header>
    <h2>"Choose a stone"</h2>
    <p>
      "Fewer white veins promise more pigment, but you won't know a stone's heart until you've paid."
    </p>
  </header>
  <ul class="stones">
    for position, stone in game.now.stall() key (position, stone.shape) {
      <StoneForSale stone={stone} position={position}/>
    }
  </ul>
  <footer class="row">
    <button on.click={game.wait_for_stones()}>"Wait for other stones"</button>
    <span class="muted">
      "A trip to market takes {days_at_market} days, whether you buy or not."
    </span>
  </footer>
}
