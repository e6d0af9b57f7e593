// The whole game, and every move that can be made in it.
import json { Json }
import random
import ./batch { Account, Batch, Washing, is_ground_from, is_kneaded_from, is_washed_from }
import ./commissions { Commission, Deal, Stage, Standing, Work }
import ./judging { meets }
import ./orders { Order, Picture }
import ./pigment { Blend }
import ./shelf { Jar, Scoop }
import ./stones { Outside, Stone }
import ./tools { Tool }

pub const opening_purse = 60
pub const days_at_market = 2
pub const feast_day = 80
pub const reward_per_day = 10
pub const fine_per_day = 50
const orders_at_once = 3

pub data Sale is Json { key order: Order, jar: Blend, paid: Size }

// What the apothecary bought when the shop closed.
pub data Clearance is Json { jars: Size, grains: Size, paid: Size }

pub table Refusal | reason: Str {
  too_poor        | "There isn't enough in your purse."
  bench_in_use    | "Finish the stone on your bench first."
  not_on_offer    | "That isn't on offer now."
  nothing_to_wash | "There's no dough to wash."
  shelf_full      | "The shelf is full."
  falls_short     | "That jar doesn't meet the order."
  not_promised    | "That isn't an open promise."
  moved_on        | "The game has moved on in another tab, so that move is off."
  shop_closed     | "The chapel is finished, and the shop is closed."
}

pub type Shop {
  seed: Int,
  stalls_seen: Size = 0,
  jars_filled: Size = 0,
  pub readonly day: Size = 1,
  pub readonly purse: Size = opening_purse,
  pub readonly tools: List<Tool> = [],
  pub readonly batch: Batch? = none,
  pub readonly accounts: List<Account> = [],
  pub readonly jars: List<Jar> = [],
  pub readonly sales: List<Sale> = [],
  pub readonly grains_bought: Size = 0,
  pub readonly grains_to_apothecary: Size = 0,
  // The day doesn't tell this: the purse may have run out, or the save be older than the fine.
  pub readonly fine_taken: Size = 0,
  pub readonly deals: List<Deal> = [],
  pub readonly forfeits_taken: Size = 0,
  // A finished game has none if no jar was left, or if its save is older than this rule.
  pub readonly clearance: Clearance? = none,
}
  // Every grain that was bought is pigment, waste or still on the bench.
  claim @grains_bought
    == @accounts.sum(account => account.pigment)
      + @accounts.sum(account => account.waste)
      + if @batch is some(batch) { batch.pigment + batch.waste + batch.left } else { 0 }
  // Every grain of pigment is on the shelf, in the chapel, in the town or at the apothecary's.
  claim @accounts.sum(account => account.pigment) + (@batch?.pigment else 0)
    == @jars.sum(jar => jar.pigment.grains)
      + @sales.sum(sale => sale.jar.grains)
      + @deals.sum(deal => deal.grains_delivered())
      + @grains_to_apothecary
  // No painter has ever taken a jar that fell short, or paid for the same order twice.
  claim every sale in @sales { meets(sale.jar, sale.order.terms()) }
  // allow(slow-guard): there are only fourteen orders.
  claim every later in 0..@sales.size {
    every earlier in 0..later { @sales[earlier].order != @sales[later].order }
  }
  claim @jars.size <= shelf.most_jars
  claim every jar in @jars { jar.pigment.grains > 0 }
  // A scoop names just one jar, and the next jar's number isn't in use.
  // allow(slow-guard): a save with more than ten jars has been refused by now.
  claim shelf.are_numbered_apart(@jars)
  claim every jar in @jars { 1 <= jar.number <= @jars_filled }
  claim every deal in @deals {
    if deal.stage is :delivered(jar) { meets(jar, deal.commission.terms) }
  }
  // No work is offered twice, or before its picture is done.
  // allow(slow-guard): there are only fourteen orders.
  claim every deal in @deals { Int(deal.commission.work) < pictures_done(@sales) }
  // allow(slow-guard): there are only seven works.
  claim every later in 0..@deals.size {
    every earlier in 0..later {
      @deals[earlier].commission.work != @deals[later].commission.work
    }
  }
  // A move that's refused costs nothing, not even a day.
  claim every method {
    if fails { identical(self, old self) }
  }
  claim every method except [wait_for_stones, buy_stone, wash] { @day == old @day }
  claim every method except [buy_stone, buy_tool, sell, sell_off, accept, deliver] {
    @purse == old @purse
  }
  claim every method except [buy_tool] { @tools == old @tools }
  // Once the chapel is finished, the final fortune and day stand.
  claim every method {
    if old @is_finished() { @purse == old @purse and @day == old @day }
  }
  // Nobody is fined before the chapel is finished, or again afterward.
  claim every method {
    if old @is_finished() or not @is_finished() {
      @fine_taken == old @fine_taken and @forfeits_taken == old @forfeits_taken
    }
  }
  // Until the chapel is finished, the apothecary gets only what's sold to him by hand.
  claim every method except [sell_off] {
    if not @is_finished() { @grains_to_apothecary == old @grains_to_apothecary }
  }
  // Nor does he come back afterward, even for the jars in an old save.
  claim every method {
    if old @is_finished() {
      @jars == old @jars and @grains_to_apothecary == old @grains_to_apothecary
    }
  }
  claim every method {
    if old @is_finished() or not @is_finished() { @clearance == old @clearance }
  }
  // The luck of the stall changes only on a trip to market.
  claim every method { @seed == old @seed }
  claim every method except [wait_for_stones, buy_stone] { @stalls_seen == old @stalls_seen }
  // Only a purchase puts a stone on the bench, and it stays there until its account is written.
  claim every method except [buy_stone, clear_bench, sell] {
    @batch?.powder.stone == (old @batch)?.powder.stone
  }
  // Only working the stone, buying a sieve for it or closing the shop changes its powder or dough.
  claim every method except [buy_stone, grind, knead, wash, clear_bench, buy_tool, sell] {
    @batch == old @batch
  }
  claim every method except [buy_stone] { @grains_bought == old @grains_bought }
  // The accounts and the blues in the chapel stand. The exceptions only add to them.
  claim every method except [clear_bench, sell] { @accounts == old @accounts }
  claim every method except [sell] { @sales == old @sales }
  claim every method except [wash, sell, sell_off, deliver] { @jars == old @jars }
  claim every method except [wash] { @jars_filled == old @jars_filled }
  claim every method except [sell, accept, decline, deliver] { @deals == old @deals }
  // No commission is dropped, reworded or brought back, and a delivered blue stands.
  claim every method {
    @deals.size >= old @deals.size and every at, was in old @deals {
      @deals[at].commission == was.commission
        and commissions.may_become((old self).standing_of(was), @standing_of(@deals[at]))
        and (was.stage is not :delivered(_) or @deals[at] == was)
    }
  }

pub Shop is Json

pub fn Shop.new(seed: Int) -> Shop { Shop { seed } }

// Tells one game from another.
pub fn Shop.id(self) -> Int { @seed }

fn Shop.stones(self) -> List<Stone> {
  claim every stone in result { stones.is_true_to_source(stone) }

  var rng = random.stream(@seed, @stalls_seen)
  tools.stall_sources(@tools).map(source => stones.quarry(edit rng, source))
}

// A stone's heart doesn't leave this file until the stone is paid for.
pub fn Shop.stall(self) -> List<Outside> {
  claim result.any(stone => stone.price() == 0)
  claim result.any(stone => stone.source == :venice)
    == (@tools.has(:galley) or @tools.has(:caravan))
  claim result.any(stone => stone.source == :badakhshan) == @tools.has(:caravan)

  @stones().map(stone => stone.outside)
}

pub fn Shop.wait_for_stones(edit self) {
  claim fails == old @is_finished()
  claim if succeeds {
    @day == old @day + days_at_market and @stalls_seen == old @stalls_seen + 1
  }

  if @is_finished() { fail Refusal.shop_closed }
  @stalls_seen += 1
  @day += days_at_market
}

pub fn Shop.buy_stone(edit self, chosen: Outside) {
  claim if fails { identical(self, old self) } else { @purse == old @purse - chosen.price() }
  claim succeeds
    == (not old @is_finished()
      and old @batch is none
      and old @stall().has(chosen)
      and old @purse >= chosen.price())
  claim if succeeds {
    @day == old @day + days_at_market and @stalls_seen == old @stalls_seen + 1
  }

  // The bench gets the chosen stone, whole and with the heart that it had at the stall.
  claim if succeeds {
    @batch is some(bought)
      and bought.powder.stone.outside == chosen
      and (old @stones()).has(bought.powder.stone)
      and (bought.powder.turns, bought.is_kneaded, bought.left) == (0, false, chosen.grains)
      and bought.powder.sieve == tools.best_sieve(@tools)
  }

  if @is_finished() { fail Refusal.shop_closed }
  if @batch is not none { fail Refusal.bench_in_use }
  stone = @stones().first_where(stone => stone.outside == chosen) else fail Refusal.not_on_offer
  if @purse < chosen.price() { fail Refusal.too_poor }
  @purse -= chosen.price()
  @grains_bought += chosen.grains
  @batch = Batch(stone, tools.best_sieve(@tools))
  @wait_for_stones()
}

pub fn Shop.grind(edit self) {
  claim identical(self, Shop { ..old self, batch: @batch })
  claim if old @batch is some(was) {
    @batch is some(now) and is_ground_from(now, was)
  } else {
    @batch is none
  }

  // A turn of the pestle never costs pigment, and never deepens the color.
  claim if old @batch is some(was) and @batch is some(now) {
    now.powder.freed() >= was.powder.freed() and now.powder.depth() <= was.powder.depth()
  }

  if edit @batch is some(batch) { batch.grind() }
}

pub fn Shop.knead(edit self) {
  claim identical(self, Shop { ..old self, batch: @batch })
  claim if old @batch is some(was) {
    @batch is some(now) and is_kneaded_from(now, was)
  } else {
    @batch is none
  }

  if edit @batch is some(batch) { batch.knead() }
}

pub fn Shop.is_shelf_full(self) -> Bool { @jars.size >= shelf.most_jars }

pub fn Shop.wash(edit self) {
  claim succeeds
    == (not old @is_finished()
      and old @jars.size < shelf.most_jars
      and (old @batch)?.next_washing() is not none)
  claim identical(self, Shop {
    ..old self,
    batch: @batch,
    jars: @jars,
    jars_filled: @jars_filled,
    day: @day,
  })

  claim if succeeds { @day == old @day + 1 }

  // One jar joins the others, and holds the yield of this dough's next washing.
  claim if succeeds {
    @jars.size == old @jars.size + 1 and @jars[..old @jars.size] == old @jars
  }

  claim if succeeds {
    old @batch is some(was)
      and @batch is some(now)
      and @jars.last() is some(filled)
      and is_washed_from(now, was, filled.washing)
      and filled.pigment == was.powder.yield_of(filled.washing)
      and filled.number == old @jars_filled + 1 == @jars_filled
  }

  // It's grayer than every jar that this dough has given before.
  claim if succeeds and old @batch is some(was) and @jars.last() is some(filled) {
    every earlier: Washing {
      if Int(earlier) < was.washings { filled.pigment.purity < was.powder.yield_of(earlier).purity }
    }
  }

  if @is_finished() { fail Refusal.shop_closed }
  if @is_shelf_full() { fail Refusal.shelf_full }
  edit batch = @batch else fail Refusal.nothing_to_wash
  (washing, pigment) = batch.wash() else fail Refusal.nothing_to_wash
  @jars_filled += 1
  @jars.push(Jar { number: @jars_filled, washing, pigment })
  @day += 1
}

// The new account is of the stone that was on the bench. All that wasn't washed out is waste.
spec fn is_written_off(bench: Batch?, now: [Account], was: [Account]) -> Bool {
  thrown = bench else return now == was
  now.last() is some(entered)
    and now == was + [entered]
    and entered.stone == thrown.powder.stone
    and entered.pigment == thrown.pigment
    and entered.waste == thrown.powder.stone.outside.grains - thrown.pigment
}

pub fn Shop.clear_bench(edit self) {
  claim identical(self, Shop { ..old self, batch: none, accounts: @accounts })
  claim is_written_off(old @batch, @accounts, old @accounts)

  if @batch.take() is some(batch) { @accounts.push(batch.finish()) }
}

pub fn Shop.sale_of(self, order: Order) -> Sale? { @sales.first_where(sale => sale.order == order) }

pub fn Shop.open_orders(self) -> List<Order> {
  claim every order in result { not @sales.any(sale => sale.order == order) }

  // They're the three earliest that are unfilled, or all of those if there are fewer.
  spec unfilled = Order.all.filter(order => not @sales.any(sale => sale.order == order))
  claim result == unfilled[..min(3, unfilled.size)]

  // The player is never left with an unfinished chapel and no order to fill.
  claim result.is_empty() == @is_finished()

  var waiting = Order.all.filter(order => not @sales.any(sale => sale.order == order))
  waiting.truncate(orders_at_once)
  waiting
}

pub fn Shop.is_finished(self) -> Bool {
  claim result == Order.all.all(order => @sales.any(sale => sale.order == order))

  proof pigeonhole(@sales, sale => sale.order, Order.all)
  prove if Order.all.all(order => @sales.any(sale => sale.order == order)) {
    @sales.size >= Order.all.size
  } by {
    pigeonhole(Order.all, order => order, @sales.map(sale => sale.order))
  }

  @sales.size == Order.all.size
}

fn is_painted(picture: Picture, sales: [Sale]) -> Bool {
  Order.all.all(order => order.picture != picture or sales.any(sale => sale.order == order))
}

fn pictures_done(sales: [Sale]) -> Int {
  claim every order: Order { sales.any(sale => sale.order == order) or result <= 7 }

  prove every order: Order {
    sales.any(sale => sale.order == order) or not is_painted(order.picture, sales)
  }

  Picture.all.count(picture => is_painted(picture, sales))
}

proof fn a_sale_paints_one_picture(was: [Sale], now: [Sale], sold: Sale) {
  require now == was + [sold] and not was.any(sale => sale.order == sold.order)
  claim pictures_done(now)
    == pictures_done(was) + if is_painted(sold.order.picture, now) { 1 } else { 0 }

  prove not is_painted(sold.order.picture, was)
  prove every other: Picture {
    other == sold.order.picture or is_painted(other, now) == is_painted(other, was)
  }
}

pub fn Shop.days_to_spare(self) -> Size { max(0, feast_day - @day) }

// What the prior would pay if the chapel were finished today.
pub fn Shop.reward(self) -> Size {
  claim (result > 0) == (@day < 80)

  @days_to_spare() * reward_per_day
}

pub fn Shop.days_late(self) -> Size { max(0, @day - feast_day) }

// What the prior would ask if the chapel were finished today.
pub fn Shop.fine(self) -> Int {
  claim result == if @day > 80 { 50 * (@day - 80) } else { 0 }

  @days_late() * fine_per_day
}

pub fn Shop.sell(edit self, order: Order, scoops: [Scoop]) {
  spec offered = shelf.mix(old @jars, scoops)
  spec left = shelf.remains(old @jars, scoops)
  claim succeeds == (old @open_orders().has(order) and meets(offered, order.terms()))
  claim if fails { identical(self, old self) }
  claim if succeeds and not @is_finished() { shelf.are_left_of(@jars, old @jars, scoops) }
  claim identical(self, Shop {
    ..old self,
    jars: @jars,
    sales: @sales,
    purse: @purse,
    fine_taken: @fine_taken,
    deals: @deals,
    forfeits_taken: @forfeits_taken,
    batch: @batch,
    accounts: @accounts,
    grains_to_apothecary: @grains_to_apothecary,
    clearance: @clearance,
  })

  claim if succeeds {
    @sales == old @sales + [Sale { order, jar: offered, paid: order.payment(offered) }]
  }

  claim if succeeds and not @is_finished() { @purse == old @purse + order.payment(offered) }

  // Each picture but the last brings the next work, on terms that the seed alone decides.
  claim if succeeds and is_painted(order.picture, @sales) and not @is_finished() {
    @deals.last() is some(offer)
      and @deals == old @deals + [offer]
      and @standing_of(offer) == :on_offer
      and Int(offer.commission.work) == pictures_done(old @sales)
      and offer.commission == commissions.draw(@seed, offer.commission.work, @day)
  } else {
    @deals == old @deals
  }

  // The last sale leaves the shop bare, and no other takes more than its blend.
  claim if succeeds and @is_finished() {
    @jars.is_empty() and @batch is none and is_written_off(old @batch, @accounts, old @accounts)
  }

  claim if succeeds and not @is_finished() {
    @jars == left and @batch == old @batch and @accounts == old @accounts
  }

  // The apothecary buys just the jars that the blend left, each at the price it fetches by hand.
  claim if succeeds and @is_finished() {
    @grains_to_apothecary == old @grains_to_apothecary + left.sum(jar => jar.pigment.grains)
      and (@clearance is none) == left.is_empty()
  }

  claim if succeeds and @is_finished() and @clearance is some(bought) {
    bought.jars == left.size
      and bought.grains == left.sum(jar => jar.pigment.grains)
      and bought.paid == left.sum(apothecary_price)
  }

  // The prior settles up after the last painter and the apothecary have paid, and then the town.
  // Neither takes more than is there.
  claim if succeeds and @is_finished() {
    in_hand = old @purse + order.payment(offered) + left.sum(apothecary_price)
    @fine_taken == min(@fine(), in_hand)
      and @forfeits_taken == min(@owed(), in_hand + @reward() - @fine_taken)
      and @purse == in_hand + @reward() - @fine_taken - @forfeits_taken
      and @purse >= 0
  }

  // Nobody retires with money while the prior or the town goes short.
  claim if succeeds and @is_finished() and @purse > 0 {
    @fine_taken == @fine() and @forfeits_taken == @owed()
  }

  // A player who's on time loses nothing to the prior, and one who's late always pays him.
  claim if succeeds and @is_finished() {
    (@purse + @forfeits_taken < old @purse + order.payment(offered) + left.sum(apothecary_price))
      == (@day > 80)
  }

  // A player who kept every promise that they made loses nothing to the town.
  claim if succeeds and @is_finished() and @deals.all(deal => deal.stage != :accepted) {
    @forfeits_taken == 0
  }

  // The painter gets the very blue that left the shelf, so blending can't make up any quality.
  claim if succeeds {
    (old @jars).sum(jar => jar.pigment.grains * jar.pigment.purity)
      == left.sum(jar => jar.pigment.grains * jar.pigment.purity) + offered.total_purity
  }

  claim if succeeds {
    (old @jars).sum(jar => jar.pigment.grains * jar.pigment.depth)
      == left.sum(jar => jar.pigment.grains * jar.pigment.depth) + offered.total_depth
  }

  if not @open_orders().has(order) { fail Refusal.not_on_offer }
  jar = shelf.mix(@jars, scoops)
  if not order.terms().accepts(jar) { fail Refusal.falls_short }
  paid = order.payment(jar)
  done_before = pictures_done(@sales)
  @jars = shelf.remains(@jars, scoops)
  @sales.push(Sale { order, jar, paid })
  proof a_sale_paints_one_picture(old @sales, @sales, Sale { order, jar, paid })
  @purse += paid
  if @is_finished() {
    @clear_bench()

    // The apothecary pays first, so his money meets any debts as it would after a sale by hand.
    @clearance = clearance_of(@jars)
    @grains_to_apothecary += @clearance?.grains else 0
    @purse += @clearance?.paid else 0
    @jars.clear()
    @fine_taken = min(@fine(), @purse)
    @purse += @reward() - @fine_taken
    @forfeits_taken = min(@owed(), @purse)
    @purse -= @forfeits_taken
  } else if is_painted(order.picture, @sales) {
    // There's always a work left to offer, so the town can't stop a sale with a panic.
    prove done_before < Work.all.size
    commission = commissions.draw(@seed, Work.all[done_before], @day)
    @deals.push(Deal { commission, stage: :unanswered })
  }
}

pub fn Shop.standing_of(self, deal: Deal) -> Standing { deal.standing(@day, @is_finished()) }

pub fn Shop.commissions(self, standing: Standing) -> List<Commission> {
  @deals.filter(deal => @standing_of(deal) == standing).map(deal => deal.commission)
}

pub proof fn every_promise_ends(books: Shop) {
  claim every deal in books.deals {
    if deal.stage == :accepted
        and (books.is_finished() or books.day > deal.commission.offered_on + 8) {
      books.standing_of(deal) == :broken
    } else {
      books.standing_of(deal) != :broken
    }
  }

  claim if books.is_finished() {
    books.commissions(:promised).is_empty() and books.commissions(:on_offer).is_empty()
  }

  claim every offer in books.commissions(:on_offer) { books.day <= offer.offered_on }
}

pub fn Shop.owed(self) -> Int {
  claim result >= 0
  claim if @deals.all(deal => deal.stage != :accepted) { result == 0 }
  claim result
    == @deals.sum(deal => if @standing_of(deal) == :broken { deal.commission.forfeit() } else { 0 })

  @commissions(:broken).sum(promise => promise.forfeit())
}

// A move names the whole commission, since another tab may have begun a game with other terms.
fn Shop.find_deal(self, chosen: Commission, standing: Standing) -> Int? {
  claim (result is not none) == @commissions(standing).has(chosen)

  @deals.find_where(deal => deal.commission == chosen and @standing_of(deal) == standing)
}

// The chosen commission has reached this stage, and every other deal is as it was.
spec fn has_moved_to(now: [Deal], was: [Deal], chosen: Commission, stage: Stage) -> Bool {
  now.size == was.size and every at, deal in was {
    now[at] == if deal.commission == chosen { Deal { ..deal, stage } } else { deal }
  }
}

pub fn Shop.accept(edit self, chosen: Commission) {
  claim succeeds == old @commissions(:on_offer).has(chosen)
  claim identical(self, Shop { ..old self, deals: @deals, purse: @purse })
  claim if succeeds { @purse == old @purse + chosen.advance() }
  claim if succeeds { has_moved_to(@deals, old @deals, chosen, :accepted) }
  claim if succeeds { @commissions(:promised).has(chosen) }

  at = @find_deal(chosen, :on_offer) else fail Refusal.not_on_offer
  @deals[at].stage = :accepted
  @purse += chosen.advance()
}

pub fn Shop.decline(edit self, chosen: Commission) {
  claim succeeds == old @commissions(:on_offer).has(chosen)
  claim identical(self, Shop { ..old self, deals: @deals })
  claim if succeeds { has_moved_to(@deals, old @deals, chosen, :declined) }

  at = @find_deal(chosen, :on_offer) else fail Refusal.not_on_offer
  @deals[at].stage = :declined
}

pub fn Shop.deliver(edit self, chosen: Commission, scoops: [Scoop]) -> Blend {
  spec offered = shelf.mix(old @jars, scoops)
  claim succeeds == (old @commissions(:promised).has(chosen) and meets(offered, chosen.terms))
  claim identical(self, Shop { ..old self, jars: @jars, deals: @deals, purse: @purse })
  claim if succeeds { @day <= chosen.due_day() and not @is_finished() }
  claim if succeeds { shelf.are_left_of(@jars, old @jars, scoops) }
  claim if succeeds {
    has_moved_to(@deals, old @deals, chosen, :delivered(offered))
  }

  claim if succeeds {
    result == offered and @purse == old @purse + chosen.payment(offered)
  }

  at = @find_deal(chosen, :promised) else fail Refusal.not_promised
  jar = shelf.mix(@jars, scoops)
  if not chosen.terms.accepts(jar) { fail Refusal.falls_short }
  @jars = shelf.remains(@jars, scoops)
  @deals[at].stage = :delivered(jar)
  @purse += chosen.payment(jar)
  jar
}

// The apothecary takes any jar, at a soldo and a half for a grain of perfect blue. He always pays
// something, so that even the worst offcut helps an empty purse.
pub fn apothecary_price(jar: Jar) -> Size {
  claim result >= 1

  max(1, jar.pigment.grains * jar.pigment.depth * jar.pigment.purity * 3 / 20_000)
}

// Each jar is priced by itself, so each is rounded by itself.
fn clearance_of(left: [Jar]) -> Clearance? {
  // No jar goes for nothing.
  claim (result?.paid else 0) >= left.size

  if left.is_empty() { return none }
  Clearance { jars: left.size, grains: shelf.grains_in(left), paid: left.sum(apothecary_price) }
}

// It takes the jar as it was when its price was agreed, since another tab may have drawn on it.
pub fn Shop.sell_off(edit self, chosen: Jar) {
  claim succeeds == (not old @is_finished() and (old @jars).has(chosen))
  claim every at, jar in old @jars {
    if succeeds and jar == chosen { @jars == (old @jars).without(at) }
  }

  claim if succeeds {
    @purse == old @purse + apothecary_price(chosen)
      and @grains_to_apothecary == old @grains_to_apothecary + chosen.pigment.grains
      and @jars.all(jar => jar.number != chosen.number)
  }

  claim identical(self, Shop {
    ..old self,
    jars: @jars,
    purse: @purse,
    grains_to_apothecary: @grains_to_apothecary,
  })

  if @is_finished() { fail Refusal.shop_closed }
  position = @jars.find(chosen) else fail Refusal.not_on_offer
  jar = @jars.remove(position)
  @grains_to_apothecary += jar.pigment.grains
  @purse += apothecary_price(jar)
}

pub fn Shop.is_offered(self, tool: Tool) -> Bool {
  claim result == (not @tools.has(tool) and tools.comes_in_turn(tool, @tools))

  if tools.needed_for(tool) is some(earlier) and not @tools.has(earlier) { return false }
  not @tools.has(tool)
}

pub fn Shop.can_buy(self, tool: Tool) -> Bool {
  not @is_finished() and @is_offered(tool) and @purse >= tool.price
}

pub fn Shop.buy_tool(edit self, tool: Tool) {
  claim succeeds == old @can_buy(tool)
  claim succeeds == (not old @is_finished() and old @is_offered(tool) and old @purse >= tool.price)
  claim if fails { identical(self, old self) } else { @purse == old @purse - tool.price }
  claim if succeeds { @tools == old @tools + [tool] }

  // A new sieve serves for the powder in the mortar, and nothing else on the bench changes.
  claim if succeeds and old @batch is some(was) and @batch is some(now) {
    now.powder.sieve == (if was.is_kneaded { was.powder.sieve } else { tools.best_sieve(@tools) })
      and (now.powder.turns, now.is_kneaded) == (was.powder.turns, was.is_kneaded)
      and (now.washings, now.pigment) == (was.washings, was.pigment)
  }

  if @is_finished() { fail Refusal.shop_closed }
  if not @is_offered(tool) { fail Refusal.not_on_offer }
  if @purse < tool.price { fail Refusal.too_poor }
  @purse -= tool.price
  @tools.push(tool)
  if edit @batch is some(batch) { batch.use_sieve(tools.best_sieve(@tools)) }
}

pub table Fate | title: Str {
  chapel       | "In the chapel"
  town         | "In the town"
  shelf        | "On the shelf"
  apothecary   | "At the apothecary's"
  bench        | "On the bench"
  waste        | "Waste"
}

pub fn Shop.weight_of(self, fate: Fate) -> Int {
  match fate {
    :chapel => @sales.sum(sale => sale.jar.grains)
    :town => @deals.sum(deal => deal.grains_delivered())
    :shelf => shelf.grains_in(@jars)
    :apothecary => @grains_to_apothecary
    :bench => @batch?.left else 0
    :waste => @accounts.sum(account => account.waste) + (@batch?.waste else 0)
  }
}

pub proof fn the_ledger_balances(books: Shop) {
  claim books.grains_bought
    == books.weight_of(:chapel)
      + books.weight_of(:town)
      + books.weight_of(:shelf)
      + books.weight_of(:apothecary)
      + books.weight_of(:bench)
      + books.weight_of(:waste)

  // What was bought is the weight of the stones in the accounts, and of the one on the bench.
  claim books.grains_bought
    == books.accounts.sum(account => account.stone.outside.grains)
      + (books.batch?.powder.stone.outside.grains else 0)
}
