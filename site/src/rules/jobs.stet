// Anything that a blend can be made for.
import ./commissions { Commission }
import ./judging { Terms }
import ./orders { Order }
import ./pigment { Blend }
import ./shop { Shop }

pub type Job = chapel(Order) | town(Commission)

pub fn Job.name(self) -> Text {
  match self {
    :chapel(order) => order.name
    :town(commission) => commission.work.name
  }
}

pub fn Job.terms(self) -> Terms {
  match self {
    :chapel(order) => order.terms()
    :town(commission) => commission.terms
  }
}

pub fn Job.fee(self) -> Size {
  match self {
    :chapel(order) => order.fee
    :town(commission) => commission.fee()
  }
}

pub fn Job.advance(self) -> Size {
  if self is :town(commission) { commission.advance() } else { 0 }
}

pub fn Job.payment(self, blend: Blend) -> Size {
  require @terms().accepts(blend)

  match self {
    :chapel(order) => order.payment(blend)
    :town(commission) => commission.payment(blend)
  }
}

// An offer is among them, since the player may try blends before answering.
pub fn from_town(books: Shop) -> List<Job> {
  (books.commissions(:promised) + books.commissions(:on_offer)).map(
    commission => Job.town(commission)
  )
}

pub fn open(books: Shop) -> List<Job> {
  books.open_orders().map(order => Job.chapel(order)) + from_town(books)
}
