// The open orders, which stay in view beside every room.
import ../art/portrait { Eyesight, Portrait }
import ../game
import ../place
import ../rules/orders { Order }
import ../words

view Card(order: Order) {
  painter = order.picture.painter

  <button
    class="plain order ribbon-{Int(order) % 5}"
    aria-current={place.room == :blending and place.order == order}
    on.click={place.blend_for(order)}
  >
    <Portrait painter={painter}/>
    <span class="letter">{words.letter(order)}</span>
    <span class="terms">
      <b>{words.order_title(order)}</b>
      <span>{words.order_terms(order.terms())}</span>
      <span class="muted">"{painter.title} pays {words.soldi(order.fee)}"</span>
      <span class="eye muted"><Eyesight eye={painter.eye}/>"sees steps of {painter.eye}"</span>
    </span>
  </button>
}

pub view Cards() {
  <h2>"Orders" <small>"{game.now.sales.size} of {Order.all.size} filled"</small></h2>
  <ul>
    for order in game.now.open_orders() { <li><Card order={order}/></li> }
  </ul>
}
