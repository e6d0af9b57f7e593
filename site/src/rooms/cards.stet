// The open orders and commissions, which stay in view beside every room.
import ../art/portrait { Eyesight, Portrait }
import ../game
import ../place
import ../rules/commissions { Commission }
import ../rules/jobs { Job }
import ../rules/orders { Order }
import ../rules/shop { days_at_market }
import ../words

view Countdown(commission: Commission) {
  days_left = commission.due_day() - game.now.day

  <span class="countdown" class.urgent={days_left < days_at_market}>
    <b>
      if days_left == 0 { "Due today" } else { "{days_left.with_noun("day", "days")} left" }
    </b>
    <span>
      if game.now.commissions(:on_offer).has(commission) {
        "On offer today only"
      } else {
        "Forfeit {words.soldi(commission.forfeit())}"
      }
    </span>
  </span>
}

view Card(job: Job) {
  painter = job.terms().painter

  <button
    class="plain order ribbon-{words.ribbon(job)}"
    class.town={job is :town(_)}
    aria-current={place.room == :blending and place.job == job}
    on.click={place.blend_for(job)}
  >
    <Portrait painter={painter}/>
    <span class="letter">{words.letter(job)}</span>
    <span class="terms">
      <b>{words.title(job)}</b>
      <span>{words.order_terms(job.terms())}</span>
      <span class="muted">"{painter.title} pays {words.soldi(job.fee())}"</span>
      <span class="eye muted"><Eyesight eye={painter.eye}/>"sees steps of {painter.eye}"</span>
    </span>
    if job is :town(commission) { <Countdown commission={commission}/> }
  </button>
}

pub view Cards() {
  live from_town = jobs.from_town(game.now)

  if not @from_town.is_empty() {
    <h2>"From the town"</h2>
    <ul>
      for job in @from_town key job.name() { <li><Card job={job}/></li> }
    </ul>
  }
  <h2>"Orders" <small>"{game.now.sales.size} of {Order.all.size} filled"</small></h2>
  <ul>
    for order in game.now.open_orders() { <li><Card job={Job.chapel(order)}/></li> }
  </ul>
}
