// Filling the chapel's orders.
part of shop

const orders_at_once = 3

pub data Sale is Json { key order: Order, jar: Blend, paid: Size }

pub fn Shop.sale_of(self, order: Order) -> Sale? { @sales.first_where(sale => sale.order == order) }

pub fn Shop.open_orders(self) -> List<Order> {
  claim every order in result { not @sales.any(sale => sale.order == order) }

  // They're the three earliest that are unfilled, or all of those if there are fewer.
  spec unfilled = Order.all.filter(order => not @sales.any(sale => sale.order == order))
  claim result == unfilled[..min(3, unfilled.size)]

  // The player is never left with an unfinished chapel and no order to fill.
  claim result.is_empty() == @is_finished()

  var waiting = Order.all.filter(order => not @sales.any(sale => sale.order == order))
  waiting.truncate(orders_at_once)
  waiting
}

pub fn Shop.is_finished(self) -> Bool {
  claim result == Order.all.all(order => @sales.any(sale => sale.order == order))

  proof pigeonhole(@sales, sale => sale.order, Order.all)
  prove if Order.all.all(order => @sales.any(sale => sale.order == order)) {
    @sales.size >= Order.all.size
  } by {
    pigeonhole(Order.all, order => order, @sales.map(sale => sale.order))
  }

  @sales.size == Order.all.size
}

pub fn Shop.sell(edit self, order: Order, scoops: [Scoop]) {
  spec offered = shelf.mix(old @jars, scoops)
  spec left = shelf.remains(old @jars, scoops)
  claim succeeds == (old @open_orders().has(order) and meets(offered, order.terms()))
  claim if fails { identical(self, old self) }
  claim if succeeds and not @is_finished() { shelf.are_left_of(@jars, old @jars, scoops) }
  claim identical(self, Shop {
    ..old self,
    jars: @jars,
    sales: @sales,
    purse: @purse,
    fine_taken: @fine_taken,
    deals: @deals,
    forfeits_taken: @forfeits_taken,
    batch: @batch,
    accounts: @accounts,
    grains_to_apothecary: @grains_to_apothecary,
    clearance: @clearance,
  })

  claim if succeeds {
    @sales == old @sales + [Sale { order, jar: offered, paid: order.payment(offered) }]
  }

  claim if succeeds and not @is_finished() { @purse == old @purse + order.payment(offered) }

  // Each picture but the last brings the next work, on terms that the seed alone decides.
  claim if succeeds and is_painted(order.picture, @sales) and not @is_finished() {
    @deals.last() is some(offer)
      and @deals == old @deals + [offer]
      and @standing_of(offer) == :on_offer
      and Int(offer.commission.work) == pictures_done(old @sales)
      and offer.commission == commissions.draw(@seed, offer.commission.work, @day)
  } else {
    @deals == old @deals
  }

  // The last sale leaves the shop bare, and no other takes more than its blend.
  claim if succeeds and @is_finished() {
    @jars.is_empty() and @batch is none and is_written_off(old @batch, @accounts, old @accounts)
  }

  claim if succeeds and not @is_finished() {
    @jars == left and @batch == old @batch and @accounts == old @accounts
  }

  // The apothecary buys just the jars that the blend left, each at the price it fetches by hand.
  claim if succeeds and @is_finished() {
    @grains_to_apothecary == old @grains_to_apothecary + left.sum(jar => jar.pigment.grains)
      and (@clearance is none) == left.is_empty()
  }

  claim if succeeds and @is_finished() and @clearance is some(bought) {
    bought.jars == left.size
      and bought.grains == left.sum(jar => jar.pigment.grains)
      and bought.paid == left.sum(apothecary_price)
  }

  // The prior settles up after the last painter and the apothecary have paid, and then the town.
  // Neither takes more than is there.
  claim if succeeds and @is_finished() {
    in_hand = old @purse + order.payment(offered) + left.sum(apothecary_price)
    @fine_taken == min(@fine(), in_hand)
      and @forfeits_taken == min(@owed(), in_hand + @reward() - @fine_taken)
      and @purse == in_hand + @reward() - @fine_taken - @forfeits_taken
      and @purse >= 0
  }

  // Nobody retires with money while the prior or the town goes short.
  claim if succeeds and @is_finished() and @purse > 0 {
    @fine_taken == @fine() and @forfeits_taken == @owed()
  }

  // A player who's on time loses nothing to the prior, and one who's late always pays him.
  claim if succeeds and @is_finished() {
    (@purse + @forfeits_taken < old @purse + order.payment(offered) + left.sum(apothecary_price))
      == (@day > 80)
  }

  // A player who kept every promise that they made loses nothing to the town.
  claim if succeeds and @is_finished() and @deals.all(deal => deal.stage != :accepted) {
    @forfeits_taken == 0
  }

  // The painter gets the very blue that left the shelf, so blending can't make up any quality.
  claim if succeeds {
    (old @jars).sum(jar => jar.pigment.grains * jar.pigment.purity)
      == left.sum(jar => jar.pigment.grains * jar.pigment.purity) + offered.total_purity
  }

  claim if succeeds {
    (old @jars).sum(jar => jar.pigment.grains * jar.pigment.depth)
      == left.sum(jar => jar.pigment.grains * jar.pigment.depth) + offered.total_depth
  }

  if not @open_orders().has(order) { fail Refusal.not_on_offer }
  jar = shelf.mix(@jars, scoops)
  if not order.terms().accepts(jar) { fail Refusal.falls_short }
  paid = order.payment(jar)
  done_before = pictures_done(@sales)
  @jars = shelf.remains(@jars, scoops)
  @sales.push(Sale { order, jar, paid })
  proof a_sale_paints_one_picture(old @sales, @sales, Sale { order, jar, paid })
  @purse += paid
  if @is_finished() {
    @clear_bench()

    // The apothecary pays first, so his money meets any debts as it would after a sale by hand.
    @clearance = clearance_of(@jars)
    @grains_to_apothecary += @clearance?.grains else 0
    @purse += @clearance?.paid else 0
    @jars.clear()
    @fine_taken = min(@fine(), @purse)
    @purse += @reward() - @fine_taken
    @forfeits_taken = min(@owed(), @purse)
    @purse -= @forfeits_taken
  } else if is_painted(order.picture, @sales) {
    // There's always a work left to offer, so the town can't stop a sale with a panic.
    prove done_before < Work.all.size
    commission = commissions.draw(@seed, Work.all[done_before], @day)
    @deals.push(Deal { commission, stage: :unanswered })
  }
}
