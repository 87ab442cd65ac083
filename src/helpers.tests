// What several test files share.
import json
import time { Date }
import ./rate_table { RateTable }

pub const sample_json: Str = embed "../samples/rates.json"

pub fn date(text: Str) -> Date { Date.parse(text) else panic("that isn't a date") }

// The sample table's JSON, with each of these texts replaced.
pub fn sample_with(edits: [(Str, Str)]) -> Text {
  var text: Text = sample_json
  for (before, after) in edits {
    if not text.contains(before) { panic("the sample doesn't have that text") }
    text = text.replace(before, after)
  }

  text
}

pub fn sample(edits: [(Str, Str)] = []) -> RateTable {
  json.decode_strict<RateTable>(sample_with(edits)) catch _ { panic("the table isn't valid") }
}
