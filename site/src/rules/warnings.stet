// The moves that can break a promise, which they may do only once the player has agreed.
import ./commissions { Commission }
import ./orders { Order }
import ./shelf { Scoop }
import ./shop { Refusal, Shop }
import ./stones { Outside }

// Each of these takes time, or may finish the chapel.
pub type RiskyMove = wait_for_stones | buy_stone(Outside) | wash | sell(Order, List<Scoop>)

fn outcome(books: Shop, move: RiskyMove) -> Shop {
  var tried = copy books
  match move {
    :wait_for_stones => tried.wait_for_stones()
    :buy_stone(chosen) => tried.buy_stone(chosen)
    :wash => tried.wash()
    :sell(order, scoops) => tried.sell(order, scoops)
  }

  tried
}

// A move that would be refused breaks nothing.
pub fn broken_by(books: Shop, move: RiskyMove) -> List<Commission> {
  tried = outcome(books, move) catch _ { return [] }
  books.commissions(:promised).filter(promise => tried.commissions(:broken).has(promise))
}

// A tab that saw no need to ask may not have heard of another tab's latest move.
pub fn make_unasked(edit books: Shop, move: RiskyMove) {
  claim if fails { identical(books, old books) }
  claim every promise in books.commissions(:broken) { old books.commissions(:broken).has(promise) }

  if not broken_by(books, move).is_empty() { fail Refusal.moved_on }
  books = outcome(books, move)
}

// It takes the game as it was when the player was asked.
pub fn make_as_agreed(edit books: Shop, move: RiskyMove, asked: Shop) {
  claim if fails { identical(books, old books) } else { old books == asked }

  // It breaks just the promises that the player was warned of.
  claim if succeeds and broken_by(old books, move) returns named {
    every promise: Commission {
      named.has(promise)
        == (books.commissions(:broken).has(promise)
          and not old books.commissions(:broken).has(promise))
    }
  }

  if books != asked { fail Refusal.moved_on }
  books = outcome(books, move)
}
