// Draws the tables and answers on which the server is compared with the model. Each table is mostly
// like the sample, so that answers usually carry over, but any part of it may differ.
import random
import time { Date }
import ./helpers { date, later }
import ./model { Model, Sent, beyond }
import ./model_rates { Gate, Item, Rates, Sort, Tier, Topic }

// Returns the first three times out of four.
fn mostly<T: Copy>(edit rng: random.Rng, usual: T, others: [T]) -> T {
  if rng.below(4) > 0 { usual } else { others[rng.below(others.size)] }
}

fn tier(from: Int, to: Int, factor: Int) -> Tier { Tier { from, to, factor } }

pub fn draw_rates(edit rng: random.Rng, from: Date) -> Rates {
  ages: Sort = :years_since([tier(17, 24, 18_000), tier(25, 69, 10_000), tier(70, 99, 13_000)])
  claims: Sort = :events(mostly(edit rng, 36, [11, 24, 60]), [tier(0, 0, 9000), tier(1, 2, 12_500)])
  car_uses: Sort = :choice([
    (mostly<Text>(edit rng, "private", ["leisure"]), 10_000),
    ("business", mostly(edit rng, 11_500, [9999, 25_000])),
    ("racing", mostly(edit rng, 0, [30_000])),
  ])

  miles: Sort = :number([tier(0, 4999, 10_000), tier(5000, 9000, 11_275)])
  miles_by_name: Sort = :choice([("few", 10_000), ("many", 11_275)])
  business_miles = mostly(edit rng, miles, [miles_by_name])
  yes_or_no: Sort = :choice([("yes", 10_333), ("no", 0)])

  var items: List<Item> = [
    Item { topic: :born, life: mostly(edit rng, 3650, [40]), sort: ages },
    Item {
      topic: :fit_to_drive,
      life: 365,
      sort: yes_or_no,
      gate: :between(:born, mostly(edit rng, 70, [25]), 99),
    },
    Item { topic: :claims, life: mostly(edit rng, 20, [1, 45]), sort: claims },
    Item {
      topic: :fault,
      life: 30,
      sort: mostly(edit rng, :text, [yes_or_no]),
      gate: :between(:claims, 1, 1),
    },
    Item { topic: :use, life: mostly(edit rng, 90, [10]), sort: car_uses },
    Item {
      topic: :business_miles,
      life: 60,
      sort: business_miles,
      gate: :one_of(:use, mostly<List<Text>>(edit rng, ["business"], [["racing", "business"]])),
    },
    Item {
      topic: :cargo,
      life: 25,
      sort: :choice([("none", 10_000), ("tools", 10_505)]),
      gate: if business_miles is :number(_) {
        :between(:business_miles, 5000, 9000)
      } else {
        :one_of(:business_miles, ["many"])
      },
    },
    Item { topic: :plate, life: 365, sort: :text },
  ]

  // Nothing follows these up, so a table can do without them.
  for topic in [Topic.fit_to_drive, :fault, :cargo, :plate] {
    if rng.below(5) == 0 { items.retain(item => item.topic != topic) }
  }

  if rng.below(2) == 0 { items[rng.below(items.size)].prompt = "And?" }

  Rates {
    from,
    base_cents: [70_101, 80_000, 93_350][rng.below(3)],
    min_cents: mostly(edit rng, 30_000, [100_000, 129_600]),
    max_cents: mostly(edit rng, 900_000, [129_600, 180_000]),
    guarantee_days: [3, 12, 30, 45][rng.below(4)],
    items,
  }
}

// Narrow bands, some with gaps between them, and mostly with a factor of 1.
fn draw_tiers(edit rng: random.Rng) -> List<Tier> {
  var tiers = List<Tier>(), from = mostly(edit rng, 0, [0, 1])
  for _ in 0..3 {
    to = from + rng.below(4)
    tiers.push(tier(from, to, mostly(edit rng, 10_000, [12_000])))
    from = to + mostly(edit rng, 1, [1, 2])
  }

  tiers
}

// A table in which every question is of an age or of events, and most follow up an earlier one.
pub fn draw_aging_rates(edit rng: random.Rng, from: Date) -> Rates {
  var items = List<Item>()
  for at in 0..2 + rng.below(4) {
    tiers = draw_tiers(edit rng)
    sort: Sort = if rng.below(2) == 0 { :years_since(tiers) } else { :events(60, tiers) }
    low = rng.below(4)
    gate: Gate = if at == 0 or rng.below(5) == 0 {
      :always
    } else {
      :between(Topic.all[rng.below(at)], low, low + rng.below(4))
    }

    items.push(Item { topic: Topic.all[at], life: mostly(edit rng, 3650, [700, 1400]), sort, gate })
  }

  min_cents = mostly(edit rng, 30_000, [100_000])
  Rates { from, base_cents: 80_000, min_cents, max_cents: 120_000, guarantee_days: 3, items }
}

// The same, but few ages or counts change a factor, and an answer from 2027-03-01 goes stale on a
// later March 1.
pub fn draw_crowded_rates(edit rng: random.Rng, from: Date) -> Rates {
  var items = List<Item>()
  for at in 0..Topic.all.size {
    (edge, factor) = (1 + rng.below(3), [10_000, 10_000, 11_000][rng.below(3)])
    tiers = [tier(0, edge, factor), tier(edge + 1, 99, mostly(edit rng, factor, [10_500]))]
    sort: Sort = if rng.below(2) == 0 { :years_since(tiers) } else { :events(60, tiers) }
    low = 1 + rng.below(4)
    gate: Gate = if at < 3 {
      :always
    } else {
      :between(Topic.all[mostly(edit rng, rng.below(3), [at - 1])], low, low + rng.below(2))
    }

    life = mostly(edit rng, 3653, [731, 1096, 3653])
    items.push(Item { topic: Topic.all[at], life, sort, gate })
  }

  Rates {
    from,
    base_cents: 80_000,
    min_cents: 30_000,
    max_cents: 120_000,
    guarantee_days: 3,
    items,
  }
}

// Mostly an answer that can be priced, and that's close to a birthday, a band's edge or dropping
// out.
pub fn draw_answer(edit rng: random.Rng, model: Model, item: Item) -> Sent {
  pick = [0, 0, 0, 1, 1, 1, 2][rng.below(7)]
  match item.sort {
    :choice(options) =>
      :word(options[if options[1].1 == 0 { pick / 2 } else { pick % options.size }].0)
    :number(_) => :number([5000, 4999, 9001][pick])
    :years_since(_) => :date(date(["2002-03-10", "1957-04-05", "2004-02-29"][pick]))
    :events(months, _) => {
      from = if model.holding(model.today) is some(it) and rng.below(2) == 0 {
        it.from
      } else {
        model.today
      }

      edge = from.plus_months(-months) else panic("that's too early")
      before: List<Date> = if model.said.get(item.topic)?.sent is some(:dates(dates)) {
        dates
      } else {
        []
      }

      // This puts back any that have been left out since the guarantee was given.
      if model.promised?.said.get(item.topic)?.sent is some(:dates(original))
          and not beyond(original, before).is_empty()
          and rng.below(2) == 0 {
        return :dates(original)
      }

      counted = item.sort.recent(before, model.today).reversed()
      :dates(match pick {
        0 => counted
        // This adds a claim, or moves one to another date.
        1 => counted.first_items(max(counted.size - rng.below(2), 0))
          + [later(edge, rng.below(12) - 3)]
        else => []
      })
    }
    :text => :text(["A", "B", "C"][pick])
  }
}

// Half of the time, the position of a table to say was shown. That's often the right one.
pub fn draw_shown(edit rng: random.Rng, model: Model) -> Int? {
  if rng.below(2) == 0 { return none }
  if rng.below(2) == 0 { model.table_at(model.today) } else { rng.below(model.tables.size) }
}

// An answer to a question of an age or of events, with at most that many of these dates.
pub fn draw_past(edit rng: random.Rng, item: Item, most: Int, past: [Date]) -> Sent {
  dates = List.filled_by(1 + rng.below(most), _ => past[rng.below(past.size)])
  if item.sort is :events(_, _) { :dates(dates) } else { :date(dates[0]) }
}
