// The whole game, and the rules that every move keeps. The moves themselves are in its parts.
import json { Json }
import random
import ./batch { Account, Batch, Washing, is_ground_from, is_kneaded_from, is_washed_from }
import ./commissions { Commission, Deal, Stage, Standing, Work }
import ./judging { meets }
import ./orders { Order, Picture }
import ./pigment { Blend }
import ./shelf { Jar, Scoop }
import ./stones { Outside, Stone }
import ./tools { Tool }

part shop/market
part shop/bench
part shop/apothecary
part shop/sales
part shop/pictures
part shop/town
part shop/closing
part shop/ledger

pub const opening_purse = 60

pub table Refusal | reason: Str {
  too_poor        | "There isn't enough in your purse."
  bench_in_use    | "Finish the stone on your bench first."
  unavailable     | "That isn't on offer now."
  nothing_to_wash | "There's no dough to wash."
  shelf_full      | "The shelf is full."
  falls_short     | "That jar doesn't meet the order."
  not_promised    | "That isn't an open promise."
  moved_on        | "The game has moved on in another tab, so that move is off."
  shop_closed     | "The chapel is finished, and the shop is closed."
}

pub type Shop {
  seed: Int,
  stalls_seen: Size = 0,
  jars_filled: Size = 0,
  pub readonly day: Size = 1,
  pub readonly purse: Size = opening_purse,
  pub readonly tools: List<Tool> = [],
  pub readonly batch: Batch? = none,
  pub readonly accounts: List<Account> = [],
  pub readonly jars: List<Jar> = [],
  pub readonly sales: List<Sale> = [],
  pub readonly grains_bought: Size = 0,
  pub readonly grains_to_apothecary: Size = 0,
  // The day doesn't tell this: the purse may have run out, or the save be older than the fine.
  pub readonly fine_taken: Size = 0,
  pub readonly deals: List<Deal> = [],
  pub readonly forfeits_taken: Size = 0,
  // A finished game has none if no jar was left, or if its save is older than this rule.
  pub readonly clearance: Clearance? = none,
}
  // Every grain that was bought is pigment, waste or still on the bench.
  claim @grains_bought
    == @accounts.sum(account => account.pigment)
      + @accounts.sum(account => account.waste)
      + if @batch is some(batch) { batch.pigment + batch.waste + batch.left } else { 0 }
  // Every grain of pigment is on the shelf, in the chapel, in the town or at the apothecary's.
  claim @accounts.sum(account => account.pigment) + (@batch?.pigment else 0)
    == @jars.sum(jar => jar.pigment.grains)
      + @sales.sum(sale => sale.jar.grains)
      + @deals.sum(deal => deal.grains_delivered())
      + @grains_to_apothecary
  // No painter has ever taken a blend that fell short, or paid for the same order twice.
  claim every sale in @sales { meets(sale.jar, sale.order.terms()) }
  // allow(slow-guard): there are only fourteen orders.
  claim every later in 0..@sales.size {
    every earlier in 0..later { @sales[earlier].order != @sales[later].order }
  }
  claim @jars.size <= shelf.most_jars
  claim every jar in @jars { jar.pigment.grains > 0 }
  // A scoop names just one jar, and the next jar's number isn't in use.
  // allow(slow-guard): a save with more than ten jars has been refused by now.
  claim shelf.are_numbered_apart(@jars)
  claim every jar in @jars { 1 <= jar.number <= @jars_filled }
  claim every deal in @deals {
    if deal.stage is :delivered(blend) { meets(blend, deal.commission.terms) }
  }
  // No work is offered twice, or before its picture is done.
  // allow(slow-guard): there are only fourteen orders.
  claim every deal in @deals { Int(deal.commission.work) < pictures_done(@sales) }
  // allow(slow-guard): there are only seven works.
  claim every later in 0..@deals.size {
    every earlier in 0..later {
      @deals[earlier].commission.work != @deals[later].commission.work
    }
  }
  // A move that's refused costs nothing, not even a day.
  claim every method {
    if fails { identical(self, old self) }
  }
  claim every method except [wait_for_stones, buy_stone, wash] { @day == old @day }
  claim every method except [buy_stone, buy_tool, sell, sell_off, accept, deliver] {
    @purse == old @purse
  }
  claim every method except [buy_tool] { @tools == old @tools }
  // Once the chapel is finished, the final fortune and day stand.
  claim every method {
    if old @is_finished() { @purse == old @purse and @day == old @day }
  }
  // Nobody is fined before the chapel is finished, or again afterward.
  claim every method {
    if old @is_finished() or not @is_finished() {
      @fine_taken == old @fine_taken and @forfeits_taken == old @forfeits_taken
    }
  }
  // Until the chapel is finished, the apothecary gets only what's sold to him by hand.
  claim every method except [sell_off] {
    if not @is_finished() { @grains_to_apothecary == old @grains_to_apothecary }
  }
  // Nor does he come back afterward, even for the jars in an old save.
  claim every method {
    if old @is_finished() {
      @jars == old @jars and @grains_to_apothecary == old @grains_to_apothecary
    }
  }
  claim every method {
    if old @is_finished() or not @is_finished() { @clearance == old @clearance }
  }
  // The luck of the stall changes only on a trip to market.
  claim every method { @seed == old @seed }
  claim every method except [wait_for_stones, buy_stone] { @stalls_seen == old @stalls_seen }
  // Only a purchase puts a stone on the bench, and it stays there until its account is written.
  claim every method except [buy_stone, clear_bench, sell] {
    @batch?.powder.stone == (old @batch)?.powder.stone
  }
  // Only working the stone, buying a sieve for it or closing the shop changes its powder or dough.
  claim every method except [buy_stone, grind, knead, wash, clear_bench, buy_tool, sell] {
    @batch == old @batch
  }
  claim every method except [buy_stone] { @grains_bought == old @grains_bought }
  // The accounts and the blues in the chapel stand. The exceptions only add to them.
  claim every method except [clear_bench, sell] { @accounts == old @accounts }
  claim every method except [sell] { @sales == old @sales }
  claim every method except [wash, sell, sell_off, deliver] { @jars == old @jars }
  claim every method except [wash] { @jars_filled == old @jars_filled }
  claim every method except [sell, accept, decline, deliver] { @deals == old @deals }
  // No commission is dropped, reworded or brought back, and a delivered blue stands.
  claim every method {
    @deals.size >= old @deals.size and every at, was in old @deals {
      @deals[at].commission == was.commission
        and commissions.may_become((old self).standing_of(was), @standing_of(@deals[at]))
        and (was.stage is not :delivered(_) or @deals[at] == was)
    }
  }

pub Shop is Json

pub fn Shop.new(seed: Int) -> Shop { Shop { seed } }

// Tells one game from another.
pub fn Shop.id(self) -> Int { @seed }
