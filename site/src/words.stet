// How the page writes its quantities and labels.
import ./rules/batch { Washing }
import ./rules/commissions { Commission }
import ./rules/jobs { Job }
import ./rules/judging { Terms }
import ./rules/orders { Order }

pub fn soldi(amount: Int) -> Text {
  if amount == 1 { "1 soldo" } else { "{amount.with_commas()} soldi" }
}

pub fn grains(weight: Int) -> Text {
  if weight == 1 { "1 grain" } else { "{weight.with_commas()} grains" }
}

pub fn tenths(reading: Int?) -> Text {
  count = reading else return "–"
  "{count / 10}.{count % 10}"
}

// The letter that ties a job's card to its frame on the chart. The town's run from T to Z.
pub fn letter(job: Job) -> Text {
  match job {
    :chapel(order) => "{Char(u8('A') + u8(Int(order)))}"
    :town(commission) => "{Char(u8('T') + u8(Int(commission.work)))}"
  }
}

// They share a color too. The chapel's orders take five in turn, and the town has a sixth.
pub fn ribbon(job: Job) -> Int {
  if job is :chapel(order) { Int(order) % 5 } else { 5 }
}

fn subject(job: Job) -> Text {
  match job {
    :chapel(order) => order.picture.title
    :town(commission) => commission.work.title
  }
}

pub fn title(job: Job) -> Text {
  part = if job.terms().part == :sky { "Sky" } else { "Robe" }
  "{part} for {subject(job)}"
}

pub fn depth_wanted(terms: Terms) -> Text {
  match terms.part {
    :sky => "{terms.least_depth()}–{terms.most_depth()}"
    :robe => "{terms.least_depth()}+"
  }
}

pub fn order_terms(terms: Terms) -> Text {
  "{grains(terms.grains)}, depth {depth_wanted(terms)}, purity {terms.purity}+"
}

pub fn warning(at_stake: [Commission], is_last_sale: Bool = false) -> Text {
  cause = if is_last_sale {
    "This sale finishes the chapel, and closes the shop."
  } else {
    "After this it will be too late to deliver."
  }

  forfeits = at_stake.map(
    promise => "The {promise.terms.part.name} for {promise.work.title} is due on day {promise.due_day()}, and its forfeit is {soldi(promise.forfeit())}."
  )
  "{cause} {forfeits.join(" ")}"
}

pub table ordinal(washing: Washing) -> Str {
  :first  => "1st"
  :second => "2nd"
  :third  => "3rd"
  :fourth => "4th"
  :fifth  => "5th"
}

expect [soldi(0), soldi(1), soldi(2500)] == ["0 soldi", "1 soldo", "2,500 soldi"]
expect [grains(1), grains(1200)] == ["1 grain", "1,200 grains"]
