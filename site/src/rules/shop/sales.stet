// Filling the chapel's orders.
part of shop

const orders_at_once = 3

// `jar` is the blend that was sold, and not a jar of the shelf. It keeps the name that saves give
// it.
pub data Sale is Json { key order: Order, jar: Blend, paid: Size }

pub fn Shop.sale_of(self, order: Order) -> Sale? { @sales.first_where(sale => sale.order == order) }

pub fn Shop.open_orders(self) -> List<Order> {
  claim every order in result { not @sales.any(sale => sale.order == order) }

  // They're the three earliest that are unfilled, or all of those if there are fewer.
  spec unfilled = Order.all.filter(order => not @sales.any(sale => sale.order == order))
  claim result == unfilled[..min(3, unfilled.size)]

  // The player is never left with an unfinished chapel and no order to fill.
  claim result.is_empty() == @is_finished()

  var waiting = Order.all.filter(order => not @sales.any(sale => sale.order == order))
  waiting.truncate(orders_at_once)
  waiting
}

pub fn Shop.is_finished(self) -> Bool {
  claim result == Order.all.all(order => @sales.any(sale => sale.order == order))

  proof pigeonhole(@sales, sale => sale.order, Order.all)
  prove if Order.all.all(order => @sales.any(sale => sale.order == order)) {
    @sales.size >= Order.all.size
  } by {
    pigeonhole(Order.all, order => order, @sales.map(sale => sale.order))
  }

  @sales.size == Order.all.size
}

pub fn Shop.sell(edit self, order: Order, scoops: [Scoop]) {
  spec mixed = shelf.mix(old @jars, scoops)
  spec left = shelf.remains(old @jars, scoops)
  claim succeeds == (old @open_orders().has(order) and meets(mixed, order.terms()))
  claim identical(self, Shop {
    ..old self,
    jars: @jars,
    sales: @sales,
    purse: @purse,
    fine_taken: @fine_taken,
    deals: @deals,
    forfeits_taken: @forfeits_taken,
    batch: @batch,
    accounts: @accounts,
    grains_to_apothecary: @grains_to_apothecary,
    clearance: @clearance,
  })

  claim if succeeds {
    @sales == old @sales + [Sale { order, jar: mixed, paid: order.payment(mixed) }]
  }

  // The painter gets the very blue that left the shelf, so blending can't make up any quality.
  claim if succeeds { shelf.is_divided_into(old @jars, left, mixed) }
  claim if succeeds { has_offers_in_turn(self, old self, order.picture) }

  // Any sale but the last takes just its blend, and pays just its price.
  claim if succeeds and not @is_finished() {
    @jars == left
      and shelf.are_left_of(@jars, old @jars, scoops)
      and @purse == old @purse + order.payment(mixed)
      and @batch == old @batch
      and @accounts == old @accounts
  }

  // The last one closes the shop too. These three rules are in closing.stet.
  claim if succeeds and @is_finished() {
    in_hand = old @purse + order.payment(mixed) + left.sum(apothecary_price)
    is_cleared_out(self, old self, left)
      and is_settled(self, in_hand)
      and wrongs_nobody(self, in_hand)
  }

  if not @open_orders().has(order) { fail Refusal.unavailable }
  blend = shelf.mix(@jars, scoops)
  if not order.terms().accepts(blend) { fail Refusal.falls_short }
  sale = Sale { order, jar: blend, paid: order.payment(blend) }
  @jars = shelf.remains(@jars, scoops)
  @sales.push(sale)
  proof a_sale_paints_one_picture(old @sales, @sales, sale)
  @purse += sale.paid
  if @is_finished() {
    close(edit self)
  } else if is_painted(order.picture, @sales) {
    offer_next_work(edit self)
  }
}
