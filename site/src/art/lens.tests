import ../rules/commissions
import ../rules/orders { Order }

test "every frame is large enough to read, and no two shades change places" {
  all_terms = Order.all.map(order => order.terms())
    + List.filled_by(40, seed => commissions.draw(seed, :banner, 1).terms)
  for terms in all_terms {
    seen = around(terms)
    expect (seen.x(terms.most_depth() * 10) - seen.x(terms.least_depth() * 10)).round() >= 72.0
    expect seen.y(terms.purity * 10).round() >= 72.0
    expect [seen.x(0), seen.x(1000), seen.y(1000), seen.y(0)] == [0.0, 360.0, 0.0, 250.0]
    for tenths in 0..1000 {
      expect seen.x(tenths) < seen.x(tenths + 1) and seen.y(tenths) > seen.y(tenths + 1)
    }
  }
}
