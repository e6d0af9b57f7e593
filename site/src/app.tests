import test_tabs { css }
import ./helpers { fill_of, open_game }
import ./rules/player { played }

with test_tabs

test "the wall has each blue that was sold, in its own place, and no other" {
  saved = played(1, sales: each(0, 5, 14))
  tab = open_game(saved)
  expect tab.count(css(".wall .painted")) == saved.sales.size
  for sale in saved.sales {
    place = css(".wall [data-picture={sale.order.picture.name}] .{sale.order.part.name}")
    expect tab.attribute(place, "fill") == sale.jar.shade().map(fill_of)
  }
}
