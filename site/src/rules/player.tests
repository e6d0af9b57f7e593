// A plain but sensible player, with which the tests play whole games.
import ./judging { Terms }
import ./orders { Order }
import ./shelf { Jar, Scoop }
import ./shop { Shop, feast_day }
import ./tools { Tool }

pub type Move =
  | buy_stone(Size)
  | grind
  | knead
  | wash
  | clear_bench
  | sell(Order, List<Scoop>)
  | sell_off(Jar)
  | buy_tool(Tool)

fn shortfall(terms: Terms, jars: [Jar], scoops: [Scoop]) -> Int {
  blend = shelf.mix(jars, scoops)
  too_gray = terms.purity * blend.grains - blend.total_purity
  too_pale = terms.least_depth() * blend.grains - blend.total_depth
  too_deep = blend.total_depth - terms.most_depth() * blend.grains
  max(0, too_gray) + max(0, too_pale) + max(0, too_deep)
}

// Swaps grains between two jars for as long as that helps, and says whether it did.
fn trade(terms: Terms, jars: [Jar], edit scoops: List<Scoop>, from: Int, to: Int) -> Bool {
  var has_helped = false
  while scoops[from].grains > 0 and scoops[to].grains < jars[to].pigment.grains {
    var tried = copy scoops
    tried[from].grains -= 1
    tried[to].grains += 1
    if shortfall(terms, jars, tried) >= shortfall(terms, jars, scoops) { break }
    (scoops, has_helped) = (tried, true)
  }

  has_helped
}

pub fn find_blend(terms: Terms, jars: [Jar]) -> List<Scoop>? {
  if shelf.grains_in(jars) < terms.grains { return none }
  var scoops = List<Scoop>()
  for jar in jars {
    room = terms.grains - scoops.sum(scoop => scoop.grains)
    scoops.push(Scoop { jar: jar.number, grains: min(room, jar.pigment.grains) })
  }

  while shortfall(terms, jars, scoops) > 0 {
    var has_improved = false
    for from in 0..jars.size {
      for to in 0..jars.size {
        if trade(terms, jars, edit scoops, from, to) { has_improved = true }
      }
    }

    if not has_improved { return none }
  }

  scoops
}

fn go_shopping(shop: Shop) -> Move {
  stall = shop.stall()
  for tool in Tool.all.sorted_by(tool => tool.price) {
    if shop.can_buy(tool) and shop.purse * 2 >= tool.price * 3 { return :buy_tool(tool) }
  }

  affordable = stall.filter(stone => stone.price() <= shop.purse)
  best = affordable.max_by(stone => stone.depth * 2 + stone.richness) else panic("nothing is free")
  :buy_stone(stall.find(best) else panic("it came from the stall"))
}

pub fn next_move(shop: Shop) -> Move {
  batch = shop.batch else {
    for order in shop.open_orders() {
      if find_blend(order.terms(), shop.jars) is some(scoops) { return :sell(order, scoops) }
    }

    return go_shopping(shop)
  }

  if not batch.is_kneaded {
    depth = batch.powder.depth()
    is_too_deep = depth > shop.open_orders()[0].terms().most_depth() + 3
    has_paled = depth < batch.powder.stone.heart.depth
    return if batch.can_grind() and (is_too_deep or not has_paled) { :grind } else { :knead }
  }

  if batch.washings == 3 { return :clear_bench }
  if not shop.is_shelf_full() { return :wash }
  :sell_off(shop.jars.sorted_by(jar => jar.pigment.purity)[0])
}

pub fn make(edit shop: Shop, move: Move) {
  match move {
    :buy_stone(position) => shop.buy_stone(shop.stall()[position])
    :grind => shop.grind()
    :knead => shop.knead()
    :wash => shop.wash()
    :clear_bench => shop.clear_bench()
    :sell(order, scoops) => shop.sell(order, scoops)
    :sell_off(jar) => shop.sell_off(jar)
    :buy_tool(tool) => shop.buy_tool(tool)
  }
}

// Plays until that many orders are filled, and gives up after a year.
pub fn played(seed: Int, sales: Int = Order.all.size) -> Shop {
  var shop = Shop(seed)
  while shop.sales.size < sales and shop.day < 365 { make(edit shop, next_move(shop)) }
  shop
}

test "a sensible player finishes the chapel before the feast, and ends up rich" {
  finished = played(each(0..24))
  expect finished.is_finished() and finished.day < feast_day and finished.purse > 1500
}

test "the chapel can be finished whatever stones turn up" (seed: u32) {
  expect played(seed).is_finished()
}
