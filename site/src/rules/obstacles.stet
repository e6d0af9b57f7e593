// Plain reasons why no blend of the jars on the shelf could fill an order, which save the player
// from sliding in vain. An order may be out of reach without any of them.
import ./orders { Fault, Order }
import ./pigment { Blend, Pigment }
import ./shelf { Jar }

// The blend of this weight that takes all it can of the pigments that rank lowest.
fn extreme_blend(jars: [Jar], weight: Size, rank: fn(Pigment) -> Int) -> Blend {
  var parts = jars.map(jar => jar.pigment).sorted_by(rank)
  var room = weight
  for edit part in parts {
    part.grains = min(room, part.grains)
    room -= part.grains
  }

  pigment.blend(parts)
}

pub fn obstacle(order: Order, jars: [Jar]) -> Fault? {
  Fault.all.first_where(fault => {
    best_try = extreme_blend(jars, order.grains, part => match fault {
      :too_deep => part.depth
      :too_pale => -part.depth
      :too_gray | :wrong_weight => -part.purity
    })

    order.finds(fault, best_try)
  })
}
