// Closing the shop, once the chapel is finished.
part of shop

pub const feast_day = 80
pub const reward_per_day = 10
pub const fine_per_day = 50

// What the apothecary bought when the shop closed.
pub data Clearance is Json { jars: Size, grains: Size, paid: Size }

pub fn Shop.days_to_spare(self) -> Size { max(0, feast_day - @day) }

// What the prior would pay if the chapel were finished today.
pub fn Shop.reward(self) -> Size {
  claim (result > 0) == (@day < 80)

  @days_to_spare() * reward_per_day
}

pub fn Shop.days_late(self) -> Size { max(0, @day - feast_day) }

// What the prior would ask if the chapel were finished today.
pub fn Shop.fine(self) -> Int {
  claim result == if @day > 80 { 50 * (@day - 80) } else { 0 }

  @days_late() * fine_per_day
}

// Each jar is priced by itself, so each is rounded by itself.
fn clearance_of(left: [Jar]) -> Clearance? {
  // No jar goes for nothing.
  claim (result?.paid else 0) >= left.size

  if left.is_empty() { return none }
  Clearance { jars: left.size, grains: shelf.grains_in(left), paid: left.sum(apothecary_price) }
}
