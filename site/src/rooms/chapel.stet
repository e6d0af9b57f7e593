// The chapel at full size, the blues that are in it, and the end of the game.
import extra/zoomable { Zoomable }
import widgets/dialog
import ../art/color { color_of }
import ../art/wall { Wall }
import ../art/works { TownWork }
import ../game
import ../place
import ../rules/commissions { Deal }
import ../rules/pigment { Shade }
import ../rules/shop { Clearance, Sale, Shop, feast_day, fine_per_day, reward_per_day }
import ../words

table reputation(fortune: Size) -> Str {
  0..=1999    => "an honest tradesman"
  2000..=2499 => "a master of the guild"
  2500..=2999 => "the envy of Florence"
  else        => "the seller of the best blue in Italy"
}

fn prior_terms(books: Shop) -> Text {
  rate = words.soldi(fine_per_day)
  if books.days_late() > 0 {
    return "It's too late for the prior's reward, but the painters still need their blue. When the chapel is finished, he'll fine you {rate} for each day after day {feast_day}. So far that's {words.soldi(books.fine())}."
  }

  "The prior hopes to see it done before the feast on day {feast_day}, and will pay {words.soldi(reward_per_day)} for each day to spare. Today that would be {words.soldi(books.reward())}. If it's late, he'll fine you {rate} for each day after the feast."
}

fn prior_settled(books: Shop) -> Text {
  spare = books.days_to_spare().with_noun("day", "days")
  late = books.days_late().with_noun("day", "days")
  if books.days_to_spare() > 0 {
    "It was done with {spare} to spare, for which the prior paid {words.soldi(books.reward())}."
  } else if books.fine_taken > 0 {
    "It was {late} late, for which the prior took a fine of {words.soldi(books.fine_taken)}."
  } else {
    "It came too late for the prior's reward, but he says that it was worth the wait."
  }
}

fn town_settled(books: Shop) -> Text {
  kept = books.commissions(:kept).size.with_noun("promise", "promises")
  record = "You kept {kept} and broke {books.commissions(:broken).size}."
  taken = if books.forfeits_taken == 0 { "nothing" } else { words.soldi(books.forfeits_taken) }
  if books.forfeits_taken == books.owed() { return "{record} The town took {taken}." }
  "{record} The town was owed {words.soldi(books.owed())}, and took {taken}."
}

fn apothecary_settled(bought: Clearance) -> Text {
  jars = bought.jars.with_noun("jar", "jars")
  "As the shop closed, the apothecary bought {jars}, holding {words.grains(bought.grains)}, for {words.soldi(bought.paid)}."
}

action start_over() {
  skip if running

  given_up = copy game.now
  is_sure = await dialog.confirm(
    "Start a new game?",
    detail: "This chapel will be plastered over, and your purse, tools and jars will be gone.",
    accept: "Start again",
    is_destructive: true,
  )
  if is_sure and game.start_over(given_up) { place.enter(:workshop) }
}

view Label(title: Str, shade: Shade, paid: Int) {
  <div>
    <b>{title}</b>
    <p class="muted">
      "depth {words.tenths(shade.depth)}, purity {words.tenths(shade.purity)}, {words.soldi(paid)}"
    </p>
  </div>
}

view Sample(sale: Sale) {
  shade = sale.jar.shade() else return

  <li class="sample">
    <span class="swatch" style.background-color="{color_of(shade)}"></span>
    <Label title={words.title(:chapel(sale.order))} shade={shade} paid={sale.paid}/>
  </li>
}

view Delivered(deal: Deal) {
  :delivered(blend) = deal.stage else return
  shade = blend.shade() else return
  kept = deal.commission

  <li class="work">
    <TownWork commission={kept} shade={shade} aria-hidden="true"/>
    <Label
      title={words.title(:town(kept))}
      shade={shade}
      paid={kept.advance() + kept.payment(blend)}
    />
  </li>
}

view Ending() {
  // The page may have been scrolled down for the last sale, or behind its unveiling.
  task come_into_view {
    restart on game.unveiled

    // A reload puts back the old position, so this has to come after that.
    _ = await Window.next_frame()
    Window.scroll("html", 0, 0)
    Window.scroll_into_view("ending")
  }

  <header id="ending">
    <h2>"The chapel is finished"</h2>
    <div class="fortune">
      "You retire with {words.soldi(game.now.purse)}, as {reputation(game.now.purse)}."
    </div>
    <p>{prior_settled(game.now)}</p>
    if not game.now.deals.is_empty() { <p>{town_settled(game.now)}</p> }
    if game.now.clearance is some(bought) { <p>{apothecary_settled(bought)}</p> }
  </header>
}

pub view Chapel() {
  if game.now.is_finished() {
    <Ending/>
  } else {
    <header><h2>"The chapel"</h2><p>{prior_terms(game.now)}</p></header>
  }
  <Zoomable label="The chapel wall"><Wall sales={game.now.sales}/></Zoomable>
  <ul>
    for sale in game.now.sales { <Sample sale={sale}/> }
  </ul>
  if not game.now.commissions(:kept).is_empty() {
    <h2>"About the town"</h2>
    <ul>
      for deal in game.now.deals key deal.commission.work { <Delivered deal={deal}/> }
    </ul>
  }
  <button on.click={start_over()}>"New game"</button>
}
