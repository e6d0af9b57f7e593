// Where income is turned into sieves and better stone.
import ../art/wares { Ware }
import ../game
import ../rules/batch { Sieve }
import ../rules/stones { Source }
import ../rules/tools { Tool }
import ../words

fn sifting(sieve: Sieve) -> Text {
  "Keeps {sieve.catches}% of the gray rock out of the dough, so every washing is purer."
}

fn supply(source: Source) -> Text {
  "Brings {source.title} to the stall. It's about {source.richness}% blue, with a depth near {source.depth}."
}

fn benefit(tool: Tool) -> Text {
  match tool {
    :horsehair => sifting(:horsehair)
    :linen => sifting(:linen)
    :silk => sifting(:silk)
    :galley => supply(:venice)
    :caravan => supply(:badakhshan)
  }
}

view Listing(tool: Tool) {
  <li class="ware">
    <Ware tool={tool}/>
    <div><h3>{tool.title}</h3><p class="muted">{benefit(tool)}</p></div>
    <div class="deal">
      if game.now.tools.has(tool) {
        <b>"Yours"</b>
      } else if not game.now.is_for_sale(tool) and tools.needed_for(tool) is some(earlier) {
        <i class="muted">"{words.soldi(tool.price)}, after the {earlier.title}"</i>
      } else {
        <button
          class="primary"
          aria-label="Buy for {words.soldi(tool.price)}, {tool.title}"
          disabled={not game.now.can_buy(tool)}
          on.click={game.buy_tool(tool)}
        >
          "Buy for {words.soldi(tool.price)}"
        </button>
      }
    </div>
  </li>
}

pub view Outfitter() {
  <header>
    <h2>"Better tools, better stone"</h2>
    <p>
      "The later orders can't be met from a pedlar's pack, and the last will ask for the best of everything."
    </p>
  </header>
  <ul>
    for tool in Tool.all { <Listing tool={tool}/> }
  </ul>
}
