// Where every grain that was bought is now.
part of shop

pub table Fate | title: Str {
  chapel       | "In the chapel"
  town         | "In the town"
  shelf        | "On the shelf"
  apothecary   | "At the apothecary's"
  bench        | "On the bench"
  waste        | "Waste"
}

pub fn Shop.weight_of(self, fate: Fate) -> Int {
  match fate {
    :chapel => @sales.sum(sale => sale.jar.grains)
    :town => @deals.sum(deal => deal.grains_delivered())
    :shelf => shelf.grains_in(@jars)
    :apothecary => @grains_to_apothecary
    :bench => @batch?.left else 0
    :waste => @accounts.sum(account => account.waste) + (@batch?.waste else 0)
  }
}

pub proof fn the_ledger_balances(books: Shop) {
  claim books.grains_bought
    == books.weight_of(:chapel)
      + books.weight_of(:town)
      + books.weight_of(:shelf)
      + books.weight_of(:apothecary)
      + books.weight_of(:bench)
      + books.weight_of(:waste)

  // What was bought is the weight of the stones in the accounts, and of the one on the bench.
  claim books.grains_bought
    == books.accounts.sum(account => account.stone.outside.grains)
      + (books.batch?.powder.stone.outside.grains else 0)
}
