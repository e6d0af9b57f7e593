// Where every grain has gone.
import fields
import extra/data_table
import ../game
import ../rules/shop { Fate, Shop }
import ../words

table color_of(fate: Fate) -> Literal {
  :chapel     => "#1c36ad"
  :town       => "#a8452f"
  :shelf      => "#5d8fe0"
  :apothecary => "#7d8a68"
  :bench      => "#d5a93c"
  :waste      => "#c4bcab"
}

pub data Entry { number: Int, stone: Text, price: Int, grains: Int, pigment: Int, waste: Int }
pub Entry is fields.Fields

fn entries(books: Shop) -> List<Entry> {
  List.filled_by(books.accounts.size, i => {
    account = books.accounts[i]
    outside = account.stone.outside
    Entry {
      number: i + 1,
      stone: outside.source.title,
      price: outside.price(),
      grains: outside.grains,
      pigment: account.pigment,
      waste: account.waste,
    }
  })
}

view Stones() {
  live columns = [
    data_table.column("number", "No.", width: 72),
    data_table.column("stone", "Stone", width: 240, cell_class: "card-top"),
    data_table.column("price", "Soldi paid"),
    data_table.column("grains", "Grains"),
    data_table.column("pigment", "Pigment"),
    data_table.column("waste", "Waste"),
  ]
  live table =
    data_table.table(entries(game.now), entry => "{entry.number}", @columns, is_paged: false)

  <data_table.Table table={@table} label="Finished stones" style.max-height="28rem"/>
}

pub view Ledger() {
  <header>
    <h2>"Every grain accounted for"</h2>
    <p>"You have bought {words.grains(game.now.grains_bought)} of stone."</p>
  </header>
  <div class="bar" aria-hidden="true">
    for fate in Fate.all {
      <span
        style.flex-grow={game.now.weight_of(fate)}
        style.background-color={color_of(fate)}
      ></span>
    }
  </div>
  <dl class="readings">
    for fate in Fate.all {
      <div style.border-color={color_of(fate)}>
        <dt>{fate.title}</dt><dd>{game.now.weight_of(fate).with_commas()}</dd>
      </div>
    }
  </dl>
  if game.now.accounts.is_empty() {
    <p class="advice">"Each stone is entered here once you've finished with it."</p>
  } else {
    <Stones/>
  }
}
