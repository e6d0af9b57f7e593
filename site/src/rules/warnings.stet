// The moves that can break a promise, which they may do only once the player has agreed.
import ./commissions { Commission, Deal }
import ./orders { Order }
import ./shelf { Scoop }
import ./shop { Refusal, Shop }
import ./stones { Outside }

// Each of these takes time, or may finish the chapel.
pub type RiskyMove = wait_for_stones | buy_stone(Outside) | wash | sell(Order, List<Scoop>)

fn outcome(books: Shop, move: RiskyMove) -> Shop {
  claim if succeeds {
    every deal: Deal {
      deal.stage == :unanswered or result.deals.has(deal) == books.deals.has(deal)
    }
  }

  var tried = copy books
  match move {
    :wait_for_stones => tried.wait_for_stones()
    :buy_stone(chosen) => tried.buy_stone(chosen)
    :wash => tried.wash()
    :sell(order, scoops) => tried.sell(order, scoops)
  }

  tried
}

spec fn is_newly_broken(promise: Commission, was: Shop, now: Shop) -> Bool {
  now.commissions(:broken).has(promise) and not was.commissions(:broken).has(promise)
}

proof fn only_open_promises_break(was: Shop, now: Shop, promise: Commission) {
  require every deal: Deal {
    deal.stage == :unanswered or now.deals.has(deal) == was.deals.has(deal)
  }

  claim is_newly_broken(promise, was, now)
    == (was.commissions(:promised).has(promise) and now.commissions(:broken).has(promise))

  if now.commissions(:broken).has(promise) {
    deal = Deal { commission: promise, stage: :accepted }
    prove now.deals.has(deal)
    prove was.deals.has(deal)
    prove every other in was.deals { other.commission != promise or other == deal }
  }
}

// A move that would be refused breaks nothing.
pub fn broken_by(books: Shop, move: RiskyMove) -> List<Commission> {
  claim if outcome(books, move) returns later {
    every promise: Commission {
      result.has(promise) == is_newly_broken(promise, books, later)
    }
  }

  tried = outcome(books, move) catch _ { return [] }
  prove every promise: Commission {
    is_newly_broken(promise, books, tried)
      == (books.commissions(:promised).has(promise) and tried.commissions(:broken).has(promise))
  } by {
    only_open_promises_break(books, tried, promise)
  }

  books.commissions(:promised).filter(promise => tried.commissions(:broken).has(promise))
}

// A tab that saw no need to ask may not have heard of another tab's latest move.
pub fn make_unasked(edit books: Shop, move: RiskyMove) {
  claim if fails { identical(books, old books) }
  claim every promise in books.commissions(:broken) { old books.commissions(:broken).has(promise) }
  claim if outcome(old books, move) returns later and broken_by(old books, move) returns named {
    if named.is_empty() { succeeds and books == later }
  }

  if not broken_by(books, move).is_empty() { fail Refusal.moved_on }
  books = outcome(books, move)
}

// It takes the game as it was when the player was asked.
pub fn make_as_agreed(edit books: Shop, move: RiskyMove, asked: Shop) {
  claim if fails { identical(books, old books) } else { old books == asked }
  claim if old books == asked and outcome(old books, move) returns later {
    succeeds and books == later
  }

  // It breaks just the promises that the player was warned of.
  claim if succeeds and broken_by(old books, move) returns named {
    every promise: Commission {
      named.has(promise) == is_newly_broken(promise, old books, books)
    }
  }

  if books != asked { fail Refusal.moved_on }
  books = outcome(books, move)
}
