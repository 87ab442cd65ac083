// Answers as clients send and see them: a bare JSON value, whose type depends on the question.
import error
import json { Json, RawJson }
import time { Date }
import ./answer { Value }
import ./rate_table { Amount, Kind, Name }

const max_events = 50
const max_text_bytes = 200

// Fails with a 400 that says what the question takes.
pub fn read(kind: Kind, sent: RawJson, today: Date) -> Value {
  parse(kind, sent.text(), today) else fail error.bad_request(expected(kind), code: "bad_answer")
}

fn parse(kind: Kind, sent: Str, today: Date) -> Value? {
  match kind {
    :choice(choice) => {
      name = try json.try_decode<Name>(sent)
      if choice.options.has(name) { :option(name) } else { none }
    }
    :number(_) => :number(try json.try_decode<Amount>(sent))
    :years_since(_) => {
      date = try json.try_decode<Date>(sent)
      if date <= today { :date(date) } else { none }
    }
    :events(_) => {
      dates = try json.try_decode<List<Date>>(sent)
      if dates.size <= max_events and dates.all(date => date <= today) {
        :dates(dates.sorted())
      } else {
        none
      }
    }
    :text => {
      text = try json.try_decode<Text>(sent)
      if not text.is_blank() and text.size <= max_text_bytes { :text(text) } else { none }
    }
  }
}

fn expected(kind: Kind) -> error.Sentence {
  match kind {
    :choice(_) => "must be one of the question's options"
    :number(_) => "must be a whole number from 0 to 1000000000"
    :years_since(_) => "must be a date, as YYYY-MM-DD, that isn't in the future"
    :events(_) =>
      "must be a list of up to {max_events} dates, as YYYY-MM-DD, with none in the future"
    :text => "must be text of up to {max_text_bytes} bytes that isn't blank"
  }
}

pub fn write(value: Value) -> RawJson {
  match value {
    :option(name) => json.encode_raw(name)
    :number(amount) => json.encode_raw(amount)
    :date(date) => json.encode_raw(date)
    :dates(dates) => json.encode_raw(dates)
    :text(text) => json.encode_raw(text)
  }
}
