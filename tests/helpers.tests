// Short ways to describe, fill in, save and read a record, which the example tests share.
import json
import rekind { Description, Entry, Outcome, Record, Row, Schema, Translation, Value }

pub fn words(text: Str) -> List<Text> { text.words().map(word => copy word) }

// A row of a table, with spaces between its options.
pub fn row(when: Str, allow: Str) -> Row { Row { when: words(when), allow: words(allow) } }

pub fn means(field: Str, meanings: [(Text, Value)]) -> Translation {
  :words(field, Map.of_pairs(copy meanings))
}

pub fn entry(field: Str, text: Str) -> Entry { Entry { field, value: :text(text) } }

pub fn draft_of(texts: [(Str, Str)]) -> List<Entry> {
  texts.map(((field, text)) => entry(field, text))
}

// Starts a record, and enters these texts in order.
pub fn filled(description: Description, texts: [(Str, Str)]) -> Record {
  after(Record(Schema(description)), texts)
}

// Enters these texts in order.
pub fn after(record: Record, texts: [(Str, Str)]) -> Record {
  var changed = copy record
  for (field, text) in texts { changed = changed.enter(field, :text(text)).record }
  changed
}

// Loads a record whose stored values are these texts.
pub fn load(description: Description, texts: [(Str, Str)]) -> Record {
  Record.load(Schema(description), Map.of(texts, ((field, text)) => (copy field, Value.text(text))))
}

// Saves a record's draft as JSON, and resumes it under this description.
pub fn resume(record: Record, description: Description) -> Record {
  Record.from_draft(Schema(description), json.decode<List<Entry>>(json.encode(record.draft())))
}

// The active values, on one line.
pub fn shown(record: Record) -> Text {
  record.values().map((field, value) => "{field}={value}").join(" ")
}

// The parked values, on one line.
pub fn parked(record: Record) -> Text { record.parked().map(entry => "{entry.value}").join(" ") }

// The active values, in the order of their fields.
pub fn active(record: Record) -> List<Entry> {
  record.values().map((field, value) => Entry { field, value })
}

pub fn expect_no_difference(outcome: Outcome, record: Record) {
  expect outcome.losses.is_empty() and outcome.translated.is_empty()
  expect outcome.needed == record.needed() and outcome.record.draft() == record.draft()
}
