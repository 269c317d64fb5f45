// Drafts that are resumed after their description has changed.
import json
import rekind { Description, Entry, Record, Schema }
import ./samples { card_or_bank, filled, holder, linked, owner, shown }

fn resume(record: Record, description: Description) -> Record {
  Record.from_draft(Schema(description), json.decode<List<Entry>>(json.encode(record.draft())))
}

test "when two fields are joined, the value that was entered last wins" {
  record = filled(card_or_bank(), [
    ("method", "card"),
    (holder, "Ann"),
    ("method", "bank"),
    (owner, "Bo"),
    ("method", "card"),
    (holder, "Cy"),
  ])

  resumed = resume(each(record, resume(record, card_or_bank())), linked(card_or_bank()))
  expect shown(resumed) == "method=card method.card.holder=Cy"
  expect resumed.parked() == [Entry { field: owner, value: :text("Bo") }]
}
