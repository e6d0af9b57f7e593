// The picture that a sale has just gone into, with the painter's thanks.
import widgets/dialog
import ../art/portrait { Portrait }
import ../art/wall { Fresco }
import ../game
import ../rules/shop { Sale }
import ../voices
import ../words

fn receipt(sale: Sale) -> Text {
  tip = sale.paid - sale.order.fee
  fee = "{sale.order.picture.painter.title} pays {words.soldi(sale.order.fee)}"
  if tip == 0 { "{fee}." } else { "{fee}, and a tip of {tip}." }
}

pub view Unveiling(sale: Sale, on.close) {
  (picture, painter) = (sale.order.picture, sale.order.picture.painter)

  // A click outside doesn't close this kind of dialog, so it outlasts a double click on Sell.
  <dialog.AlertDialog class="unveiling" aria-label={picture.title} on.close={on.close()}>
    <div class="stack fresh-{sale.order.part.name}">
      <h2>{picture.title}</h2>
      <Fresco class="picture" picture={picture} sales={game.now.sales} aria-hidden="true"/>
      <div class="with-emblem">
        <Portrait painter={painter}/>
        <div>
          <p class="thanks">"“{voices.thanks(painter, sale.paid > sale.order.fee)}”"</p>
          <p><b>{receipt(sale)}</b></p>
        </div>
      </div>
      <button class="primary" autofocus on.click={on.close()}>"Take the money"</button>
    </div>
  </dialog.AlertDialog>
}
