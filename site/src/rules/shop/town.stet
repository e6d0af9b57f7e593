// The town's offers, and the promises that come of them.
part of shop

// After a sale for this picture. Each picture but the last brings the next work once it's complete,
// on terms that the seed alone decides. No other sale changes the deals.
spec fn has_offers_in_turn(now: Shop, was: Shop, picture: Picture) -> Bool {
  if now.is_finished() or not is_painted(picture, now.sales) { return now.deals == was.deals }
  now.deals.last() is some(offer)
    and now.deals == was.deals + [offer]
    and now.standing_of(offer) == :on_offer
    and Int(offer.commission.work) == pictures_done(was.sales)
    and offer.commission == commissions.draw(now.seed, offer.commission.work, now.day)
}

// The nth picture to be completed brings the nth work.
fn offer_next_work(edit books: Shop) {
  proved require not books.is_finished() and pictures_done(books.sales) > 0
  proved require every deal in books.deals {
    Int(deal.commission.work) < pictures_done(books.sales) - 1
  }

  claim books.deals.size == old books.deals.size + 1

  next = pictures_done(books.sales) - 1

  // There's always a work left to offer, so the town can't stop a sale with a panic.
  prove 0 <= next < Work.all.size
  commission = commissions.draw(books.seed, Work.all[next], books.day)
  books.deals.push(Deal { commission, stage: :unanswered })
}

pub fn Shop.standing_of(self, deal: Deal) -> Standing { deal.standing(@day, @is_finished()) }

pub fn Shop.commissions(self, standing: Standing) -> List<Commission> {
  @deals.filter(deal => @standing_of(deal) == standing).map(deal => deal.commission)
}

pub proof fn every_promise_ends(books: Shop) {
  claim every deal in books.deals {
    if deal.stage == :accepted
        and (books.is_finished() or books.day > deal.commission.offered_on + 8) {
      books.standing_of(deal) == :broken
    } else {
      books.standing_of(deal) != :broken
    }
  }

  claim if books.is_finished() {
    books.commissions(:promised).is_empty() and books.commissions(:on_offer).is_empty()
  }

  claim every offer in books.commissions(:on_offer) { books.day <= offer.offered_on }
}

pub fn Shop.owed(self) -> Int {
  claim result >= 0
  claim if @deals.all(deal => deal.stage != :accepted) { result == 0 }
  claim result
    == @deals.sum(deal => if @standing_of(deal) == :broken { deal.commission.forfeit() } else { 0 })

  @commissions(:broken).sum(promise => promise.forfeit())
}

// A move names the whole commission, since another tab may have begun a game with other terms.
fn Shop.find_deal(self, chosen: Commission, standing: Standing) -> Int? {
  claim (result is not none) == @commissions(standing).has(chosen)

  @deals.find_where(deal => deal.commission == chosen and @standing_of(deal) == standing)
}

// The chosen commission has reached this stage, and every other deal is as it was.
spec fn has_moved_to(now: [Deal], was: [Deal], chosen: Commission, stage: Stage) -> Bool {
  now.size == was.size and every at, deal in was {
    now[at] == if deal.commission == chosen { Deal { ..deal, stage } } else { deal }
  }
}

pub fn Shop.accept(edit self, chosen: Commission) {
  claim succeeds == old @commissions(:on_offer).has(chosen)
  claim identical(self, Shop { ..old self, deals: @deals, purse: @purse })
  claim if succeeds { @purse == old @purse + chosen.advance() }
  claim if succeeds { has_moved_to(@deals, old @deals, chosen, :accepted) }
  claim if succeeds { @commissions(:promised).has(chosen) }

  at = @find_deal(chosen, :on_offer) else fail Refusal.unavailable
  @deals[at].stage = :accepted
  @purse += chosen.advance()
}

pub fn Shop.decline(edit self, chosen: Commission) {
  claim succeeds == old @commissions(:on_offer).has(chosen)
  claim identical(self, Shop { ..old self, deals: @deals })
  claim if succeeds { has_moved_to(@deals, old @deals, chosen, :declined) }

  at = @find_deal(chosen, :on_offer) else fail Refusal.unavailable
  @deals[at].stage = :declined
}

pub fn Shop.deliver(edit self, chosen: Commission, scoops: [Scoop]) -> Blend {
  spec mixed = shelf.mix(old @jars, scoops)
  claim succeeds == (old @commissions(:promised).has(chosen) and meets(mixed, chosen.terms))
  claim identical(self, Shop { ..old self, jars: @jars, deals: @deals, purse: @purse })
  claim if succeeds { @day <= chosen.due_day() and not @is_finished() }
  claim if succeeds { shelf.are_left_of(@jars, old @jars, scoops) }
  claim if succeeds { has_moved_to(@deals, old @deals, chosen, :delivered(mixed)) }

  claim if succeeds {
    result == mixed and @purse == old @purse + chosen.payment(mixed)
  }

  at = @find_deal(chosen, :promised) else fail Refusal.not_promised
  blend = shelf.mix(@jars, scoops)
  if not chosen.terms.accepts(blend) { fail Refusal.falls_short }
  @jars = shelf.remains(@jars, scoops)
  @deals[at].stage = :delivered(blend)
  @purse += chosen.payment(blend)
  blend
}
