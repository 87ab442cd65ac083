// Rate tables as the model knows them, in types of its own, and how they're sent to the server.
import time { Date }

pub type Topic = born | fit_to_drive | claims | fault | use | business_miles | cargo | plate

// Factors are in ten-thousandths. An option's is 0 if it's declined.
pub data Tier { from: Int, to: Int, factor: Int }

pub type Sort =
  | choice(List<(Text, Int)>)
  | number(List<Tier>)
  | years_since(List<Tier>)
  | events(Int, List<Tier>)
  | text

pub type Gate = always | one_of(Topic, List<Text>) | between(Topic, Int, Int)
pub data Item { topic: Topic, life: Int, sort: Sort, gate: Gate = :always, prompt: Text = "?" }

pub data Rates {
  from: Date,
  base_cents: Int,
  min_cents: Int,
  max_cents: Int,
  guarantee_days: Int,
  items: List<Item>,
}

pub fn Rates.item(self, topic: Topic) -> Item? { @items.first_where(item => item.topic == topic) }

pub fn Sort.months(self) -> Int {
  if self is :events(months, _) { months } else { 0 }
}

pub fn Sort.recent(self, dates: [Date], on: Date) -> List<Date> {
  dates.filter(made => made.months_until(on) < @months()).sorted()
}

// All that the applicant sees of a question.
pub fn Item.wording(self) -> Text {
  takes: Text = match @sort {
    :choice(options) => "one of {options.map(((name, _)) => name)}"
    :number(_) => "a number"
    :years_since(_) => "a date"
    :events(months, _) => "dates in {months} months"
    :text => "text"
  }

  "{@prompt} {takes}"
}

pub fn dollars(cents: Int) -> Text { "{cents / 100}.{(cents % 100).zero_pad(2)}" }

fn ratio(factor: Int) -> Text {
  if factor == 0 { "null" } else { "{factor / 10_000}.{(factor % 10_000).zero_pad(4)}" }
}

// These write JSON with single quotes, which `Rates.json` then replaces.
fn bands(tiers: [Tier]) -> Text {
  rows = tiers.map(it => "\{'from':{it.from},'to':{it.to},'factor':{ratio(it.factor)}}")
  "'bands':[{rows.join(",")}]"
}

fn Sort.json(self) -> Text {
  match self {
    :choice(options) => {
      fields = options.map(((name, factor)) => "'{name}':{ratio(factor)}")
      "\{'type':'choice','options':\{{fields.join(",")}}}"
    }
    :number(tiers) => "\{'type':'number',{bands(tiers)}}"
    :years_since(tiers) => "\{'type':'years_since',{bands(tiers)}}"
    :events(months, tiers) => "\{'type':'events','months':{months},{bands(tiers)}}"
    :text => "\{'type':'text'}"
  }
}

fn Gate.json(self) -> Text {
  match self {
    :always => "null"
    :one_of(topic, names) =>
      "\{'question':'{topic.name}','matches':\{'one_of':['{names.join("','")}']}}"
    :between(topic, from, to) =>
      "\{'question':'{topic.name}','matches':\{'range':\{'from':{from},'to':{to}}}}"
  }
}

pub fn Rates.json(self) -> Text {
  questions = @items.map(item => {
    "\{'id':'{item.topic.name}','prompt':'{item.prompt}','life_days':{item.life},"
      + "'answer':{item.sort.json()},'only_if':{item.gate.json()}}"
  })

  text = "\{'effective_from':'{@from}','base_premium':{dollars(@base_cents)},"
    + "'min_premium':{dollars(@min_cents)},'max_premium':{dollars(@max_cents)},"
    + "'guarantee_days':{@guarantee_days},'questions':[{questions.join(",")}]}"
  text.replace("'", "\"")
}
