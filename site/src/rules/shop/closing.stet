// Closing the shop, once the chapel is finished: clearing it out, and then settling up with the
// prior and the town.
part of shop

pub const feast_day = 80
pub const reward_per_day = 10
pub const fine_per_day = 50

pub fn Shop.days_to_spare(self) -> Size { max(0, feast_day - @day) }

// What the prior would pay if the chapel were finished today.
pub fn Shop.reward(self) -> Size {
  claim (result > 0) == (@day < 80)

  @days_to_spare() * reward_per_day
}

pub fn Shop.days_late(self) -> Size { max(0, @day - feast_day) }

// What the prior would ask if the chapel were finished today.
pub fn Shop.fine(self) -> Int {
  claim result == if @day > 80 { 50 * (@day - 80) } else { 0 }

  @days_late() * fine_per_day
}

// What the apothecary bought when the shop closed.
pub data Clearance is Json { jars: Size, grains: Size, paid: Size }

// Each jar is priced by itself, so each is rounded by itself.
fn clearance_of(left: [Jar]) -> Clearance? {
  // No jar goes for nothing.
  claim (result?.paid else 0) >= left.size

  if left.is_empty() { return none }
  Clearance { jars: left.size, grains: shelf.grains_in(left), paid: left.sum(apothecary_price) }
}

// The shop is bare, and the apothecary has bought just the jars that the last blend left, each at
// the price that it fetches by hand.
spec fn is_cleared_out(now: Shop, was: Shop, left: [Jar]) -> Bool {
  grains = left.sum(jar => jar.pigment.grains)
  now.jars.is_empty()
    and now.batch is none
    and is_written_off(was.batch, now.accounts, was.accounts)
    and now.grains_to_apothecary == was.grains_to_apothecary + grains
    and (now.clearance is none) == left.is_empty()
    and if now.clearance is some(bought) {
      bought.jars == left.size
        and bought.grains == grains
        and bought.paid == left.sum(apothecary_price)
    }
}

fn clear_out(edit books: Shop) {
  claim is_cleared_out(books, old books, old books.jars)
  claim books.purse == old books.purse + (old books.jars).sum(apothecary_price)

  books.clear_bench()
  books.clearance = clearance_of(books.jars)
  while not books.jars.is_empty() {
    invariant books.purse + books.jars.sum(apothecary_price)
      == old books.purse + (old books.jars).sum(apothecary_price)
    decreases books.jars.size

    hand_to_apothecary(edit books, 0)
  }
}

// The prior settles up first, and then the town. Neither takes more than is there. `in_hand` is the
// purse once the last painter and the apothecary have paid.
spec fn is_settled(closed: Shop, in_hand: Int) -> Bool {
  closed.fine_taken == min(closed.fine(), in_hand)
    and closed.forfeits_taken == min(closed.owed(), in_hand + closed.reward() - closed.fine_taken)
    and closed.purse == in_hand + closed.reward() - closed.fine_taken - closed.forfeits_taken
    and closed.purse >= 0
}

// What settling up must never do to anyone, however its sums are done.
spec fn wrongs_nobody(closed: Shop, in_hand: Int) -> Bool {
  // Nobody retires with money while the prior or the town goes short.
  are_debts_paid = closed.fine_taken == closed.fine() and closed.forfeits_taken == closed.owed()

  // A player who's on time loses nothing to the prior, and one who's late always pays him.
  has_lost_to_prior = closed.purse + closed.forfeits_taken < in_hand

  // A player who kept every promise that they made loses nothing to the town.
  has_kept_word = closed.deals.all(deal => deal.stage != :accepted)

  (closed.purse == 0 or are_debts_paid)
    and has_lost_to_prior == (closed.day > 80)
    and (not has_kept_word or closed.forfeits_taken == 0)
}

fn settle_up(edit books: Shop) {
  books.fine_taken = min(books.fine(), books.purse)
  books.purse += books.reward() - books.fine_taken
  books.forfeits_taken = min(books.owed(), books.purse)
  books.purse -= books.forfeits_taken
}

// The last sale ends with this. It and its steps aren't methods, since no method may touch the
// purse or the shelf once the chapel is finished.
fn close(edit books: Shop) {
  claim is_cleared_out(books, old books, old books.jars)
  claim is_settled(books, old books.purse + (old books.jars).sum(apothecary_price))

  // The apothecary pays first, so his money meets any debts as it would after a sale by hand.
  clear_out(edit books)
  settle_up(edit books)
}
