// Working the stone that's on the bench.
part of shop

pub fn Shop.grind(edit self) {
  claim identical(self, Shop { ..old self, batch: @batch })
  claim if old @batch is some(was) {
    @batch is some(now) and is_ground_from(now, was)
  } else {
    @batch is none
  }

  // A turn of the pestle never costs pigment, and never deepens the color.
  claim if old @batch is some(was) and @batch is some(now) {
    now.powder.freed() >= was.powder.freed() and now.powder.depth() <= was.powder.depth()
  }

  if edit @batch is some(batch) { batch.grind() }
}

pub fn Shop.knead(edit self) {
  claim identical(self, Shop { ..old self, batch: @batch })
  claim if old @batch is some(was) {
    @batch is some(now) and is_kneaded_from(now, was)
  } else {
    @batch is none
  }

  if edit @batch is some(batch) { batch.knead() }
}

pub fn Shop.is_shelf_full(self) -> Bool { @jars.size >= shelf.most_jars }

pub fn Shop.wash(edit self) {
  claim succeeds
    == (not old @is_finished()
      and old @jars.size < shelf.most_jars
      and (old @batch)?.next_washing() is not none)
  claim identical(self, Shop {
    ..old self,
    batch: @batch,
    jars: @jars,
    jars_filled: @jars_filled,
    day: @day,
  })

  claim if succeeds { @day == old @day + 1 }

  // One jar joins the others, and holds the yield of this dough's next washing.
  claim if succeeds {
    @jars.size == old @jars.size + 1 and @jars[..old @jars.size] == old @jars
  }

  claim if succeeds {
    old @batch is some(was)
      and @batch is some(now)
      and @jars.last() is some(filled)
      and is_washed_from(now, was, filled.washing)
      and filled.pigment == was.powder.yield_of(filled.washing)
      and filled.number == old @jars_filled + 1 == @jars_filled
  }

  // It's grayer than every jar that this dough has given before.
  claim if succeeds and old @batch is some(was) and @jars.last() is some(filled) {
    every earlier: Washing {
      if Int(earlier) < was.washings { filled.pigment.purity < was.powder.yield_of(earlier).purity }
    }
  }

  if @is_finished() { fail Refusal.shop_closed }
  if @is_shelf_full() { fail Refusal.shelf_full }
  edit batch = @batch else fail Refusal.nothing_to_wash
  (washing, pigment) = batch.wash() else fail Refusal.nothing_to_wash
  @jars_filled += 1
  @jars.push(Jar { number: @jars_filled, washing, pigment })
  @day += 1
}

// The new account is of the stone that was on the bench. All that wasn't washed out is waste.
spec fn is_written_off(bench: Batch?, now: [Account], was: [Account]) -> Bool {
  thrown = bench else return now == was
  now.last() is some(entered)
    and now == was + [entered]
    and entered.stone == thrown.powder.stone
    and entered.pigment == thrown.pigment
    and entered.waste == thrown.powder.stone.outside.grains - thrown.pigment
}

pub fn Shop.clear_bench(edit self) {
  claim identical(self, Shop { ..old self, batch: none, accounts: @accounts })
  claim is_written_off(old @batch, @accounts, old @accounts)

  if @batch.take() is some(batch) { @accounts.push(batch.finish()) }
}
