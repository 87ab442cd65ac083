// Rate tables as the model knows them, in types of its own, and a way to draw them. Each draw is
// mostly like the sample, so that answers usually carry over, but any part of it may differ.
import random
import time { Date }

pub type Topic = born | fit_to_drive | claims | fault | use | business_miles | cargo | plate

// Factors are in ten-thousandths. An option's is 0 if it's declined.
pub data Tier { from: Int, to: Int, factor: Int }

pub type Sort =
  | choice(List<(Text, Int)>)
  | number(List<Tier>)
  | years_since(List<Tier>)
  | events(Int, List<Tier>)
  | text

pub type Gate = always | one_of(Topic, List<Text>) | between(Topic, Int, Int)
pub data Item { topic: Topic, life: Int, sort: Sort, gate: Gate = :always, prompt: Text = "?" }

pub data Rates {
  from: Date,
  base_cents: Int,
  min_cents: Int,
  max_cents: Int,
  guarantee_days: Int,
  items: List<Item>,
}

pub fn Rates.item(self, topic: Topic) -> Item? { @items.first_where(item => item.topic == topic) }

// Returns the first three times out of four.
fn mostly<T: Copy>(edit rng: random.Rng, usual: T, others: [T]) -> T {
  if rng.below(4) > 0 { usual } else { others[rng.below(others.size)] }
}

fn tier(from: Int, to: Int, factor: Int) -> Tier { Tier { from, to, factor } }

pub fn draw_rates(edit rng: random.Rng, from: Date) -> Rates {
  ages: Sort = :years_since([tier(17, 24, 18_000), tier(25, 69, 10_000), tier(70, 99, 13_000)])
  claims: Sort = :events(mostly(edit rng, 36, [11, 24, 60]), [tier(0, 0, 9000), tier(1, 2, 12_500)])
  car_uses: Sort = :choice([
    (mostly<Text>(edit rng, "private", ["leisure"]), 10_000),
    ("business", mostly(edit rng, 11_500, [9999, 25_000])),
    ("racing", mostly(edit rng, 0, [30_000])),
  ])

  miles: Sort = :number([tier(0, 4999, 10_000), tier(5000, 9000, 11_275)])
  miles_by_name: Sort = :choice([("few", 10_000), ("many", 11_275)])
  business_miles = mostly(edit rng, miles, [miles_by_name])
  yes_or_no: Sort = :choice([("yes", 10_333), ("no", 0)])

  var items: List<Item> = [
    Item { topic: :born, life: mostly(edit rng, 3650, [40]), sort: ages },
    Item {
      topic: :fit_to_drive,
      life: 365,
      sort: yes_or_no,
      gate: :between(:born, mostly(edit rng, 70, [25]), 99),
    },
    Item { topic: :claims, life: mostly(edit rng, 20, [1, 45]), sort: claims },
    Item {
      topic: :fault,
      life: 30,
      sort: mostly(edit rng, :text, [yes_or_no]),
      gate: :between(:claims, 1, 1),
    },
    Item { topic: :use, life: mostly(edit rng, 90, [10]), sort: car_uses },
    Item {
      topic: :business_miles,
      life: 60,
      sort: business_miles,
      gate: :one_of(:use, mostly<List<Text>>(edit rng, ["business"], [["racing", "business"]])),
    },
    Item {
      topic: :cargo,
      life: 25,
      sort: :choice([("none", 10_000), ("tools", 10_505)]),
      gate: if business_miles is :number(_) {
        :between(:business_miles, 5000, 9000)
      } else {
        :one_of(:business_miles, ["many"])
      },
    },
    Item { topic: :plate, life: 365, sort: :text },
  ]

  // Nothing follows these up, so a table can do without them.
  for topic in [Topic.fit_to_drive, :fault, :cargo, :plate] {
    if rng.below(5) == 0 { items.retain(item => item.topic != topic) }
  }

  if rng.below(2) == 0 { items[rng.below(items.size)].prompt = "And?" }

  Rates {
    from,
    base_cents: [70_101, 80_000, 93_350][rng.below(3)],
    min_cents: mostly(edit rng, 30_000, [100_000, 129_600]),
    max_cents: mostly(edit rng, 900_000, [129_600, 180_000]),
    guarantee_days: [3, 12, 30, 45][rng.below(4)],
    items,
  }
}

// Narrow bands, some with gaps between them, and mostly with a factor of 1.
fn draw_tiers(edit rng: random.Rng) -> List<Tier> {
  var tiers = List<Tier>(), from = mostly(edit rng, 0, [0, 1])
  for _ in 0..3 {
    to = from + rng.below(4)
    tiers.push(tier(from, to, mostly(edit rng, 10_000, [12_000])))
    from = to + mostly(edit rng, 1, [1, 2])
  }

  tiers
}

// A table in which every question is of an age or of events, and most follow up an earlier one.
pub fn draw_aging_rates(edit rng: random.Rng, from: Date) -> Rates {
  var items = List<Item>()
  for at in 0..2 + rng.below(4) {
    tiers = draw_tiers(edit rng)
    sort: Sort = if rng.below(2) == 0 { :years_since(tiers) } else { :events(60, tiers) }
    low = rng.below(4)
    gate: Gate = if at == 0 or rng.below(5) == 0 {
      :always
    } else {
      :between(Topic.all[rng.below(at)], low, low + rng.below(4))
    }

    items.push(Item { topic: Topic.all[at], life: mostly(edit rng, 3650, [700, 1400]), sort, gate })
  }

  min_cents = mostly(edit rng, 30_000, [100_000])
  Rates { from, base_cents: 80_000, min_cents, max_cents: 120_000, guarantee_days: 3, items }
}

// The same, but few ages or counts change a factor, and an answer from 2027-03-01 goes stale on a
// later March 1.
pub fn draw_crowded_rates(edit rng: random.Rng, from: Date) -> Rates {
  var items = List<Item>()
  for at in 0..Topic.all.size {
    (edge, factor) = (1 + rng.below(3), [10_000, 10_000, 11_000][rng.below(3)])
    tiers = [tier(0, edge, factor), tier(edge + 1, 99, mostly(edit rng, factor, [10_500]))]
    sort: Sort = if rng.below(2) == 0 { :years_since(tiers) } else { :events(60, tiers) }
    low = 1 + rng.below(4)
    gate: Gate = if at < 3 {
      :always
    } else {
      :between(Topic.all[mostly(edit rng, rng.below(3), [at - 1])], low, low + rng.below(2))
    }

    life = mostly(edit rng, 3653, [731, 1096, 3653])
    items.push(Item { topic: Topic.all[at], life, sort, gate })
  }

  Rates {
    from,
    base_cents: 80_000,
    min_cents: 30_000,
    max_cents: 120_000,
    guarantee_days: 3,
    items,
  }
}

pub fn dollars(cents: Int) -> Text { "{cents / 100}.{(cents % 100).zero_pad(2)}" }

fn ratio(factor: Int) -> Text {
  if factor == 0 { "null" } else { "{factor / 10_000}.{(factor % 10_000).zero_pad(4)}" }
}

// These write JSON with single quotes, which `Rates.json` then replaces.
fn bands(tiers: [Tier]) -> Text {
  rows = tiers.map(it => "\{'from':{it.from},'to':{it.to},'factor':{ratio(it.factor)}}")
  "'bands':[{rows.join(",")}]"
}

fn Sort.json(self) -> Text {
  match self {
    :choice(options) => {
      fields = options.map(((name, factor)) => "'{name}':{ratio(factor)}")
      "\{'type':'choice','options':\{{fields.join(",")}}}"
    }
    :number(tiers) => "\{'type':'number',{bands(tiers)}}"
    :years_since(tiers) => "\{'type':'years_since',{bands(tiers)}}"
    :events(months, tiers) => "\{'type':'events','months':{months},{bands(tiers)}}"
    :text => "\{'type':'text'}"
  }
}

fn Gate.json(self) -> Text {
  match self {
    :always => "null"
    :one_of(topic, names) =>
      "\{'question':'{topic.name}','matches':\{'one_of':['{names.join("','")}']}}"
    :between(topic, from, to) =>
      "\{'question':'{topic.name}','matches':\{'range':\{'from':{from},'to':{to}}}}"
  }
}

pub fn Rates.json(self) -> Text {
  questions = @items.map(item => {
    "\{'id':'{item.topic.name}','prompt':'{item.prompt}','life_days':{item.life},"
      + "'answer':{item.sort.json()},'only_if':{item.gate.json()}}"
  })

  text = "\{'effective_from':'{@from}','base_premium':{dollars(@base_cents)},"
    + "'min_premium':{dollars(@min_cents)},'max_premium':{dollars(@max_cents)},"
    + "'guarantee_days':{@guarantee_days},'questions':[{questions.join(",")}]}"
  text.replace("'", "\"")
}
