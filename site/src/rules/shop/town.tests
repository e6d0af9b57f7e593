import ../../helpers {
  from_first_jar, jars_of, midway, sell_madonnas_robe, staged, taddeos_sky, with_deals,
}
import ../player { played }

fn works_on_offer(books: Shop) -> List<Work> {
  books.commissions(:on_offer).map(offer => offer.work)
}

test "half a picture brings no offer, and the other half brings the first" {
  var books = staged(:shepherd_sky, jars_of([(75, 55, 50)]))
  books.sell(:shepherd_sky, from_first_jar(50))
  expect books.deals.is_empty()
  books.sell(:shepherd_robe, from_first_jar(25))
  expect works_on_offer(books) == [:inn_sign]
  expect books.deals[0].commission.due_day() == 48
}

test "the sale that finishes the chapel brings no offer, whichever picture it's for" {
  var books = staged(:vault_sky, jars_of([(390, 91, 93)]))
  books.sell(:vault_sky, from_first_jar(240))
  expect works_on_offer(books) == [:book]
  sell_madonnas_robe(edit books)
  expect works_on_offer(books) == [:book, :shield]
  books.sell(:annunciation_robe, from_first_jar(60))
  expect books.deals.size == 2 and books.commissions(:gone).size == 2
}

test "playing differently changes no offer, and no offer changes the stall" {
  var brisk = staged(:vault_sky, jars_of([(390, 91, 93)]))
  var slow = copy brisk
  brisk.sell(:vault_sky, from_first_jar(240))
  brisk.accept(brisk.commissions(:on_offer)[0])
  sell_madonnas_robe(edit brisk)
  brisk.wait_for_stones()
  slow.wait_for_stones()
  expect brisk.stall() == slow.stall()

  slow.sell(:annunciation_robe, from_first_jar(60))
  slow.wait_for_stones()
  slow.sell(:vault_sky, from_first_jar(240))
  expect brisk.deals.map(deal => deal.commission.terms)
    == slow.deals.map(deal => deal.commission.terms)
}

test "a whole game offers each of the seven works once" {
  expect played(each(0..4)).deals.map(deal => deal.commission.work) == Work.all
}

test "an offer is answered once, in no time, and a yes pays the advance" {
  var books = with_deals(midway(20), unanswered: [taddeos_sky()])
  is_accepted = each(true, false)
  if is_accepted { books.accept(taddeos_sky()) } else { books.decline(taddeos_sky()) }
  expect books.accept(taddeos_sky()) fails Refusal.unavailable
  expect books.decline(taddeos_sky()) fails Refusal.unavailable
  expect books.day == 20 and books.purse == if is_accepted { 347 } else { 300 }
}

test "an unanswered offer is gone when the day moves on" {
  var books = with_deals(midway(20), unanswered: [taddeos_sky()])
  books.wash()
  expect books.accept(taddeos_sky()) fails Refusal.unavailable
  expect (books.day, books.purse, books.owed()) == (21, 300, 0)
}

const both_jars = [Scoop { jar: 1, grains: 200 }, Scoop { jar: 2, grains: 200 }]

test "a promise can be delivered on its due day, once, and leaves the chapel as it was" {
  var books = with_deals(midway(28), accepted: [taddeos_sky()])
  _ = books.deliver(taddeos_sky(), both_jars)
  expect books.deliver(taddeos_sky(), both_jars) fails Refusal.not_promised
  expect (books.day, books.purse, books.weight_of(:town)) == (28, 402, 150)
  expect books.jars.is_empty() and books.sales == midway(28).sales
  books.wait_for_stones()
  expect books.commissions(:kept) == [taddeos_sky()]
}

test "nothing is delivered before it's accepted, or after its due day" {
  var books = each(
    with_deals(midway(20), unanswered: [taddeos_sky()]),
    with_deals(midway(29), accepted: [taddeos_sky()]),
  )
  expect books.deliver(taddeos_sky(), both_jars) fails Refusal.not_promised
}

test "the town's painter refuses a jar that's one grain too gray" {
  var books = with_deals(midway(20, held: [(149, 50, 45), (1, 50, 44)]), accepted: [taddeos_sky()])
  expect books.deliver(taddeos_sky(), both_jars) fails Refusal.falls_short
}

test "a promise is broken the day after it's due, for one forfeit that never grows" {
  var books = with_deals(midway(27), accepted: [taddeos_sky()])
  books.wash()
  expect books.owed() == 0
  books.wash()
  expect (books.day, books.purse, books.owed()) == (29, 300, 94)
  books.wash()
  for _ in 0..5 { books.wait_for_stones() }
  expect (books.day, books.purse, books.owed()) == (40, 300, 94)
}

// The promises, kept on a slate by README.md's rules for the town's commissions. It uses none of
// the shop's own sums, since it's there to check them.
data Slate { open: List<Commission> = [], kept: Int = 0, broken: Int = 0, owed: Int = 0 }

fn fee_of(promise: Commission) -> Int {
  promise.terms.grains * (promise.terms.depth + promise.terms.purity) / 100
}

fn Slate.cross_off(edit self, day: Int, is_finished: Bool) {
  late = @open.filter(promise => is_finished or day > promise.offered_on + 8)
  @open.retain(promise => not late.has(promise))
  @broken += late.size
  @owed += late.sum(promise => fee_of(promise) / 3 * 2)
}

test "a player who takes commissions finishes the chapel, and each promise ends once" {
  set_time_limit(120s)

  var all_kept = 0, all_broken = 0
  for seed in 0..40 {
    var books = Shop(seed), slate = Slate {}, rng = random.new(seed)
    while not books.is_finished() and books.day < 365 {
      for offer in copy books.commissions(:on_offer) {
        if rng.below(5) == 0 { continue }
        books.accept(offer)
        slate.open.push(offer)
      }

      for promise in copy slate.open {
        scoops = player.find_blend(promise.terms, books.jars) else continue
        _ = books.deliver(promise, scoops)
        slate.open.retain(other => other != promise)
        slate.kept += 1
      }

      player.make(edit books, player.next_move(books))
      slate.cross_off(books.day, books.is_finished())
      expect Set.of(books.commissions(:promised)) == Set.of(slate.open)
        and books.owed() == slate.owed
    }

    expect books.is_finished() and books.forfeits_taken == slate.owed
    expect books.commissions(:kept).size == slate.kept
      and books.commissions(:broken).size == slate.broken
    expect json.try_decode<Shop>(json.encode(books)) == books
    all_kept += slate.kept
    all_broken += slate.broken
  }

  expect all_kept > 40 and all_broken > 40
}
