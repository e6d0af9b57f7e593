// Buying stones at the stall, and tools at the outfitter's.
part of shop

pub const days_at_market = 2

fn Shop.stones(self) -> List<Stone> {
  claim every stone in result { stones.is_true_to_source(stone) }

  var rng = random.stream(@seed, @stalls_seen)
  tools.stall_sources(@tools).map(source => stones.quarry(edit rng, source))
}

// A stone's heart doesn't leave this file until the stone is paid for.
pub fn Shop.stall(self) -> List<Outside> {
  claim result.any(stone => stone.price() == 0)
  claim result.any(stone => stone.source == :venice)
    == (@tools.has(:galley) or @tools.has(:caravan))
  claim result.any(stone => stone.source == :badakhshan) == @tools.has(:caravan)

  @stones().map(stone => stone.outside)
}

pub fn Shop.wait_for_stones(edit self) {
  claim fails == old @is_finished()
  claim if succeeds {
    @day == old @day + days_at_market and @stalls_seen == old @stalls_seen + 1
  }

  if @is_finished() { fail Refusal.shop_closed }
  @stalls_seen += 1
  @day += days_at_market
}

pub fn Shop.buy_stone(edit self, chosen: Outside) {
  claim if succeeds { @purse == old @purse - chosen.price() }
  claim succeeds
    == (not old @is_finished()
      and old @batch is none
      and old @stall().has(chosen)
      and old @purse >= chosen.price())
  claim if succeeds {
    @day == old @day + days_at_market and @stalls_seen == old @stalls_seen + 1
  }

  // The bench gets the chosen stone, whole and with the heart that it had at the stall.
  claim if succeeds {
    @batch is some(bought)
      and bought.powder.stone.outside == chosen
      and (old @stones()).has(bought.powder.stone)
      and (bought.powder.turns, bought.is_kneaded, bought.left) == (0, false, chosen.grains)
      and bought.powder.sieve == tools.best_sieve(@tools)
  }

  if @is_finished() { fail Refusal.shop_closed }
  if @batch is not none { fail Refusal.bench_in_use }
  stone = @stones().first_where(stone => stone.outside == chosen) else fail Refusal.unavailable
  if @purse < chosen.price() { fail Refusal.too_poor }
  @purse -= chosen.price()
  @grains_bought += chosen.grains
  @batch = Batch(stone, tools.best_sieve(@tools))
  @wait_for_stones()
}

pub fn Shop.is_for_sale(self, tool: Tool) -> Bool {
  claim result == (not @tools.has(tool) and tools.comes_in_turn(tool, @tools))

  if tools.needed_for(tool) is some(earlier) and not @tools.has(earlier) { return false }
  not @tools.has(tool)
}

pub fn Shop.can_buy(self, tool: Tool) -> Bool {
  not @is_finished() and @is_for_sale(tool) and @purse >= tool.price
}

pub fn Shop.buy_tool(edit self, tool: Tool) {
  claim succeeds == old @can_buy(tool)
  claim succeeds == (not old @is_finished() and old @is_for_sale(tool) and old @purse >= tool.price)
  claim if succeeds { @purse == old @purse - tool.price }
  claim if succeeds { @tools == old @tools + [tool] }

  // A new sieve serves for the powder in the mortar, and nothing else on the bench changes.
  claim if succeeds and old @batch is some(was) and @batch is some(now) {
    now.powder.sieve == (if was.is_kneaded { was.powder.sieve } else { tools.best_sieve(@tools) })
      and (now.powder.turns, now.is_kneaded) == (was.powder.turns, was.is_kneaded)
      and (now.washings, now.pigment) == (was.washings, was.pigment)
  }

  if @is_finished() { fail Refusal.shop_closed }
  if not @is_for_sale(tool) { fail Refusal.unavailable }
  if @purse < tool.price { fail Refusal.too_poor }
  @purse -= tool.price
  @tools.push(tool)
  if edit @batch is some(batch) { batch.use_sieve(tools.best_sieve(@tools)) }
}
