// The picture that a sale has just gone into, with the painter's thanks.
import widgets/dialog
import ../art/artwork { Artwork }
import ../art/portrait { Portrait }
import ../game
import ../rules/jobs { Job }
import ../rules/pigment { Blend }
import ../voices
import ../words

fn receipt(job: Job, tip: Int) -> Text {
  due = words.soldi(job.fee() - job.advance())
  fee =
    "{job.terms().painter.title} pays {if job is :town(_) { "the remaining " } else { "" }}{due}"
  if tip == 0 { "{fee}." } else { "{fee}, and a tip of {tip}." }
}

pub view Unveiling(job: Job, blend: Blend, on.close) {
  painter = job.terms().painter
  title: Text = if job is :chapel(order) { order.picture.title } else { words.title(job) }
  tip = job.advance() + job.payment(blend) - job.fee()

  // A click outside doesn't close this kind of dialog, so it outlasts a double click on Sell.
  <dialog.AlertDialog class="unveiling" aria-label={title} on.close={on.close()}>
    <div class="stack fresh-{job.terms().part.name}">
      <h2>{title}</h2>
      <Artwork class="picture" job={job} blend={blend} sales={game.now.sales} aria-hidden="true"/>
      <div class="with-emblem">
        <Portrait painter={painter}/>
        <div>
          <p class="thanks">"“{voices.thanks(painter, tip > 0)}”"</p>
          <p><b>{receipt(job, tip)}</b></p>
        </div>
      </div>
      <button class="primary" autofocus on.click={on.close()}>"Take the money"</button>
    </div>
  </dialog.AlertDialog>
}
