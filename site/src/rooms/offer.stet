// An offer from the town, and the player's answer.
import widgets/dialog
import ../art/portrait { Portrait }
import ../art/works { TownWork }
import ../game
import ../place
import ../rules/commissions { Commission }
import ../rules/jobs { Job }
import ../voices
import ../words

pub view Bargain(offer: Commission) {
  <div class="bargain">
    <dl>
      <div><dt>"Fee"</dt><dd>{words.soldi(offer.fee())}</dd></div>
      <div><dt>"Advance"</dt><dd>{words.soldi(offer.advance())}</dd></div>
      <div><dt>"Due"</dt><dd>"Day {offer.due_day()}"</dd></div>
      <div><dt>"Forfeit"</dt><dd>{words.soldi(offer.forfeit())}</dd></div>
    </dl>
    <p>
      "The offer stands for today only. The advance is part of the fee. You owe the forfeit if the due day passes, or the chapel is finished, before you deliver."
    </p>
    <div class="row">
      <button class="primary" on.click={game.accept(offer)}>"Accept"</button>
      <button on.click={game.decline(offer)}>"Decline"</button>
    </div>
  </div>
}

pub view Announcement(offer: Commission) {
  fn try_blends() {
    game.put_aside(offer)
    place.blend_for(:town(offer))
  }

  (job, painter) = (Job.town(offer), offer.terms.painter)

  <dialog.AlertDialog
    class="announcement"
    aria-label="An offer from the town"
    on.close={game.put_aside(offer)}
  >
    <div class="stack">
      <h2>"An offer from the town"</h2>
      <TownWork class="design" commission={offer} shade={none} aria-hidden="true"/>
      <div class="with-emblem">
        <Portrait painter={painter}/>
        <div class="asked">
          <h3>{words.title(job)}</h3>
          <p>{words.order_terms(offer.terms)}</p>
          <p class="muted">"{painter.title} sees steps of {painter.eye}"</p>
        </div>
      </div>
      <p><i>"“{voices.request(job)}”"</i></p>
      <Bargain offer={offer}/>

      // This has the focus, so that a second Enter on the unveiling promises nothing.
      <button autofocus on.click={try_blends()}>"Try blends first"</button>
    </div>
  </dialog.AlertDialog>
}
