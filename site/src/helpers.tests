// The games that the tests start from, and the moves that they share.
import json
import ./rules/commissions { Commission, Deal }
import ./rules/judging { Terms }
import ./rules/orders { Order }
import ./rules/pigment { Blend, Percent, Pigment }
import ./rules/shelf { Jar, Scoop }
import ./rules/shop { Sale, Shop }

// The stall always has the mason's offcut in this place.
pub const free_stone = 3

// Buys the stone in this place at the stall, and grinds it. Unless `washings` is none, it's then
// kneaded, and washed that many times.
pub fn work_stone(edit books: Shop, position: Int, turns: Int = 5, washings: Int? = 0) {
  books.buy_stone(books.stall()[position])
  for _ in 0..turns { books.grind() }
  count = washings else return
  books.knead()
  for _ in 0..count { books.wash() }
}

// Takes a stone from the stall, through all the washings that it has to give, to the ledger.
pub fn wash_out(edit books: Shop, position: Int, turns: Int = 5) {
  work_stone(edit books, position, turns: turns)
  while books.batch?.has_blue_left() == true { books.wash() }
  books.clear_bench()
}

// On day 3, with 38 soldi, a stone of 323 grains is ready to wash.
pub fn kneaded() -> Shop {
  var begun = Shop(1)
  work_stone(edit begun, 1)
  begun
}

// That stone has given the first three of the jars below, and its dough is still on the bench.
pub fn washed_thrice() -> Shop {
  var begun = Shop(1)
  work_stone(edit begun, 1, washings: 3)
  begun
}

// On day 8, that stone has given five jars. Their grains, depths and purities are (43, 67, 72),
// (36, 61, 60), (29, 54, 47), (21, 45, 33) and (14, 34, 17).
pub fn stocked() -> Shop {
  var begun = Shop(1)
  wash_out(edit begun, 1)
  begun
}

// A second stone has filled the shelf, with jars 6 to 10.
pub fn fully_stocked() -> Shop {
  var begun = stocked()
  wash_out(edit begun, free_stone, turns: 1)
  begun
}

// Jars of these grains, depths and purities, numbered from 1.
pub fn jars_of(held: [(Size, Percent, Percent)]) -> List<Jar> {
  List.filled_by(held.size, at => {
    (grains, depth, purity) = held[at]
    Jar { number: at + 1, washing: :first, pigment: Pigment { grains, depth, purity } }
  })
}

// A blend that's all of one blue.
pub fn blend_of(grains: Size, depth: Percent, purity: Percent) -> Blend {
  pigment.blend([Pigment { grains, depth, purity }])
}

pub fn from_first_jar(grains: Size) -> List<Scoop> { [Scoop { jar: 1, grains }] }

// A game in which every order before this one has been filled, all from one great stone. It's read
// from a save of the form that they had before there was a fine.
pub fn staged(next: Order, jars: List<Jar>, day: Size = 40, purse: Size = 2000) -> Shop {
  sales = Order.all[..Int(next)].map(order => {
    Sale { order, jar: blend_of(order.grains, order.depth, order.purity), paid: order.fee }
  })

  grains = shelf.grains_in(jars) + sales.sum(sale => sale.jar.grains)
  var stone = copy stocked().accounts[0].stone
  stone.outside.grains = grains
  saved = json.fill(
    `{"seed":1,"jars_filled":10,"day":?,"purse":?,"jars":?,"sales":?,"grains_bought":?,"accounts":[{"stone":?,"pigment":?,"waste":0}]}`,
    day,
    purse,
    jars,
    sales,
    grains,
    stone,
    grains,
  )
  json.decode<Shop>(saved)
}

// Only the Madonna's robe is left, and jar 1 fills it for 1,000 soldi.
pub fn nearly_finished(day: Size, purse: Size = 2000) -> Shop {
  staged(:madonna_robe, jars_of([(90, 91, 93)]), day: day, purse: purse)
}

// The same, but the robe leaves jars of 10, 80 and 5 grains, which are worth 12, 50 and 1 soldi.
pub fn overstocked(day: Size = 80, purse: Size = 2000) -> Shop {
  jars = jars_of([(100, 91, 93), (80, 70, 60), (5, 20, 10)])
  staged(:madonna_robe, jars, day: day, purse: purse)
}

// Only the Madonna's robe is left, and ten jars crowd around its frame.
pub fn crowded(day: Size = 60) -> Shop {
  jars = jars_of([
    (60, 94, 96), (55, 90, 95), (48, 92, 92), (70, 88, 93), (80, 86, 81), (66, 80, 78),
    (40, 72, 61), (90, 49, 95), (36, 43, 58), (14, 34, 17),
  ])
  staged(:madonna_robe, jars, day: day)
}

// It takes all 90 grains from jar 1.
pub fn sell_madonnas_robe(edit books: Shop) { books.sell(:madonna_robe, from_first_jar(90)) }

// Its fee is 142, its advance 47 and its forfeit 94.
pub fn taddeos_sky(offered_on: Size = 20) -> Commission {
  terms = Terms { painter: :taddeo, part: :sky, grains: 150, depth: 50, purity: 45 }
  Commission { work: :inn_sign, terms, offered_on }
}

// Its fee is 110, its advance 36 and its forfeit 72.
pub fn caterinas_robe(offered_on: Size = 20) -> Commission {
  terms = Terms { painter: :caterina, part: :robe, grains: 100, depth: 60, purity: 50 }
  Commission { work: :banner, terms, offered_on }
}

// Reads this game back from a save in which these members were put by hand. It's none if the save
// is refused.
pub fn forged(books: Shop, members: Str) -> Shop? {
  var save = json.parse(json.encode(books)).tree()
  for member in json.parse(members).root().entries() {
    expect save.get(member.name) is not none
    _ = save.put(member.name, member.value.tree())
  }

  json.try_decode<Shop>(save.json())
}

// The same game, with these in place of any commissions that it drew.
pub fn with_deals(books: Shop, accepted: [Commission] = [], unanswered: [Commission] = []) -> Shop {
  deals = accepted.map(commission => Deal { commission, stage: :accepted })
    + unanswered.map(commission => Deal { commission, stage: :unanswered })
  forged(books, json.fill(`{"deals":?}`, deals)) else panic("a save with these deals is refused")
}

// On this day, with 300 soldi and these jars, two pictures are done and a dough is ready to wash.
pub fn midway(day: Size, held: [(Size, Percent, Percent)] = [(90, 56, 60), (60, 41, 38)]) -> Shop {
  var books = staged(:jonah_sky, jars_of(held), day: day - 2, purse: 300)
  work_stone(edit books, free_stone)
  books
}
