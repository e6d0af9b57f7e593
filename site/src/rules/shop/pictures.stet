// Which of the chapel's pictures are complete.
part of shop

fn is_painted(picture: Picture, sales: [Sale]) -> Bool {
  Order.all.all(order => order.picture != picture or sales.any(sale => sale.order == order))
}

fn pictures_done(sales: [Sale]) -> Int {
  claim every order: Order { sales.any(sale => sale.order == order) or result <= 7 }

  Picture.all.count(picture => is_painted(picture, sales))
}

proof fn a_sale_paints_one_picture(was: [Sale], now: [Sale], sold: Sale) {
  require now == was + [sold] and not was.any(sale => sale.order == sold.order)
  claim pictures_done(now)
    == pictures_done(was) + if is_painted(sold.order.picture, now) { 1 } else { 0 }

  prove not is_painted(sold.order.picture, was)
  prove every other: Picture {
    other == sold.order.picture or is_painted(other, now) == is_painted(other, was)
  }
}
