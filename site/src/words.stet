// How the page writes its quantities and labels.
import ./rules/batch { Washing }
import ./rules/commissions { Commission }
import ./rules/judging { Part, Terms }
import ./rules/orders { Order }

pub fn soldi(amount: Int) -> Text {
  if amount == 1 { "1 soldo" } else { "{amount.with_commas()} soldi" }
}

pub fn grains(weight: Int) -> Text {
  if weight == 1 { "1 grain" } else { "{weight.with_commas()} grains" }
}

pub fn tenths(reading: Int?) -> Text {
  count = reading else return "–"
  "{count / 10}.{count % 10}"
}

// The letter that ties an order's card to its frame on the chart.
pub fn letter(order: Order) -> Text { "{Char(u8('A') + u8(Int(order)))}" }

fn part_for(part: Part, title: Str) -> Text {
  if part == :sky { "Sky for {title}" } else { "Robe for {title}" }
}

pub fn order_title(order: Order) -> Text { part_for(order.part, order.picture.title) }

pub fn commission_title(commission: Commission) -> Text { part_for(commission.terms.part, commission.work.title) }

pub fn depth_wanted(terms: Terms) -> Text {
  match terms.part {
    :sky => "{terms.least_depth()}–{terms.most_depth()}"
    :robe => "{terms.least_depth()}+"
  }
}

pub fn order_terms(terms: Terms) -> Text {
  "{grains(terms.grains)}, depth {depth_wanted(terms)}, purity {terms.purity}+"
}

pub fn warning(at_stake: [Commission], is_last_sale: Bool = false) -> Text {
  cause = if is_last_sale { "This sale finishes the chapel, and closes the shop." } else { "After this it will be too late to deliver." }
  forfeits = at_stake.map(promise => "The {promise.terms.part.name} for {promise.work.title} is due on day {promise.due_day()}, and its forfeit is {soldi(promise.forfeit())}.")
  "{cause} {forfeits.join(" ")}"
}

pub table ordinal(washing: Washing) -> Str {
  :first  => "1st"
  :second => "2nd"
  :third  => "3rd"
  :fourth => "4th"
  :fifth  => "5th"
}

expect [soldi(0), soldi(1), soldi(2500)] == ["0 soldi", "1 soldo", "2,500 soldi"]
expect [grains(1), grains(1200)] == ["1 grain", "1,200 grains"]
