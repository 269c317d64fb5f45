# rekind
Switches a record between variants, as when a user changes a payment method or a product's category.
It carries over the values that fit, in each field's own words or unit, parks the rest and clears
the dependent choices that no longer make sense, all the way down through nested variants. You get
the new record, the fields that are still needed and the losses to show before the user confirms.

Add it with `stet add PATH/TO/rekind local/rekind`. It does no input or output.

```stet
import local/rekind { Description, Field, Record, Row, Schema, Table, Variant }

fn main() {
  card = Variant { name: "card", fields: [Field.text("holder"), Field.text("number")] }
  bank = Variant { name: "bank", fields: [Field.text("owner"), Field.text("iban")] }
  schema = Schema(Description {
    fields: [Field.one_of("method", [card, bank]), Field.choice("currency", ["EUR", "JPY"])],
    equivalences: [["method.card.holder", "method.bank.owner"]],
    tables: [Table {
      field: "currency",
      depends_on: ["method"],
      rows: [Row { when: ["card"], allow: ["EUR", "JPY"] }, Row { when: ["bank"], allow: ["EUR"] }],
    }],
  })

  var record = Record(schema).switch("method", "card").record
  record = record.enter("method.card.holder", :text("Ann")).record
  record = record.switch("currency", "JPY").record

  outcome = record.switch("method", "bank")
  for loss in outcome.losses { Console.print("{loss}") }
  Console.print("needed: {outcome.needed.join(", ")}")

  record = outcome.record  // The user confirmed. To cancel, keep the old record.
  for field, value in record.values() { Console.print("{field} = {value}") }
}
```
```text
currency (JPY) isn't offered for this method
needed: method.bank.iban, currency
method = bank
method.bank.owner = Ann
```
demo/main.stet goes on to a nested variant, and switches back.

## Describing a record
A field is a `Field.text` (with an optional `max_chars`), a whole `number` (with `min` and `max`), a
`flag`, a `choice` or a `one_of`, whose variants have fields of their own. It's required unless you
add `.optional()`, and `.secret()` keeps a text or a number out of drafts. Its path is its name,
after the field and the variant that it's in, as in `method.card.holder`. A field that every variant
has goes outside the `one_of`.

- **An equivalence** lists fields that mean the same thing. They have to be in different variants of
  some `one_of`. Each shows the newest value entered in any of them that it can say exactly, and
  that fits it. Fields that only share a name aren't equivalent, and nor are the fields inside two
  equivalent `one_of`s, translated or not, until you list them too.
- **A table** limits a `choice` or a `one_of` by one or more others. It applies while those are all
  part of the record, and then allows only what a matching row lists, so it allows nothing while one
  is empty. If a field has several tables, each has to allow its choice.
- **A translation** says what a field's values mean, as below.

`Schema(description)` fails with a `Flaw` if there's a mistake, such as an unknown path or option,
an option or a variant whose name is empty, or tables that form a cycle. Make a schema once, and
share it among records.

## Translating values
```stet
import local/rekind { Description, Field, Record, Schema, Variant }

fn main() {
  shirt = Variant { name: "shirt", fields: [Field.choice("size", ["M"]), Field.number("grams")] }
  coat = Variant { name: "coat", fields: [Field.choice("size", ["Medium"]), Field.number("kg")] }
  schema = Schema(Description {
    fields: [Field.one_of("kind", [shirt, coat])],
    equivalences: [["kind.shirt.size", "kind.coat.size"], ["kind.shirt.grams", "kind.coat.kg"]],
    translations: [
      :words("kind.shirt.size", Map.of_pairs([("M", :text("Medium"))])),
      :unit("kind.coat.kg", 1000),
    ],
  })

  var record = Record(schema).switch("kind", "shirt").record
  record = record.switch("kind.shirt.size", "M").record
  for grams in [2000, 2500] {
    outcome = record.enter("kind.shirt.grams", :number(grams)).record.switch("kind", "coat")
    for item in outcome.translated { Console.print("{item}") }
    for loss in outcome.losses { Console.print("{loss}") }
  }
}
```
```text
kind.shirt.size (M) becomes kind.coat.size (Medium)
kind.shirt.grams (2000) becomes kind.coat.kg (2)
kind.shirt.size (M) becomes kind.coat.size (Medium)
kind.shirt.grams (2500) has no exact translation for kind.coat.kg
```
A field may have one `Translation`. A value in a field without one means itself.

- **`:words`**, for a `choice` or a `one_of`, give some options a meaning: a text that isn't empty,
  a number or a flag. An option that isn't listed means its own name.
- **A `:unit`**, for a `number` or a `text`, is a whole number of 1 or more. A number there means
  itself times the unit. So does a text that's exactly a number as the package shows one, such as
  "3" or "-12".

**There's no rounding.** A field can't say a result that isn't whole, or is beyond the range of an
Int. **There's no merging of options** either, so it's a `Flaw` if two options of a field mean the
same. So is a translation that has an unknown field or option, doesn't suit the field's kind or is
its second, a unit below 1, and a meaning that's an empty text.

Meaning decides, and not spelling, so a UK 8 isn't a US 8. Two values are the same if they mean the
same, whether they're replaced, entered again, cleared, renewed, parked or lost. A value that
its field's translation doesn't cover, such as "03", "2.5" or a drafted option that has been
removed, is never carried to another field. Its own still takes it if it fits.

Calls and tables always use a field's own terms. Parked values and drafts keep each value as it was
entered, with that field, and a draft is read by the translations of the description that resumes
it. So if you change a unit, the numbers that were drafted in that field change their meaning.

## Changing one
No call edits a record. The three changes each return an
`Outcome { record, needed, losses, translated }`, or fail with a `Refusal` if the field or the value
is forbidden.

| Call | What it does |
|-|-|
| `switch(field, to)` | Chooses a variant, or an option of a choice. |
| `enter(field, value)` | Enters a `:text(…)`, a `:number(…)` or a `:flag(…)`. |
| `clear(field)` | Empties a field. |
| `get(field)`, `values()` | Return active values. `values()` is what to store or submit. |
| `fields()`, `options(field)`, `needed()` | Say what to show, to offer and to ask for. |
| `parked()` | Lists the values that are set aside, with equivalent ones together. |
| `Record.load(schema, values)` | Starts from stored values, and fails if one is forbidden. |
| `draft()` | Saves an unfinished record. A draft can be written as JSON. |
| `Record.from_draft(schema, draft)` | Resumes one. |

A field *rests on* the `one_of`s around it and the choices in its tables, on those of its
equivalents, and on all that those rest on. Changing a field *renews* those choices, so that they
count as just entered, and so that a parked choice can't push one out at the next switch, and the user's entry with it.

Two sorts of change are *idle*: clearing a field that's already empty, and repeating the change that
made the record, as with a double click. They give back the same record, list nothing as lost or
translated, and renew no choice. Entering a value that came back by itself isn't idle. Nor is
the first value that's entered after loading or resuming, since a draft doesn't say what the last
change was.

An empty text is no value, so you can pass on a form's blank boxes as they come. Giving one to
`enter` or `switch`, for a field of any kind, does just what `clear` does. `load` and `from_draft`
pass over one, unless its field is unknown. A text of spaces is a value.

A draft lists its values in the order that they were entered, so keep that order. Under the same
description, it comes back as it was, apart from secrets. Under a changed one, `from_draft` parks
what no longer fits, refuses a removed field and lists no losses. If fields have been joined, the
value that was entered last wins wherever it fits, and a choice that was renewed counts from
then. A draft from an earlier version of this package still opens, but it only recorded the order
among fields that were already equivalent. If others are joined, the one of its values that's listed
later wins, which may be the older. Saving it again doesn't mend that.

A drafted value is *obsolete* if neither its field nor any equivalent could take it under the
description that resumes it, going by their kinds, options, limits and translations, and ignoring
tables. `from_draft` keeps it parked, and forgets each older value of that field and its equivalents
that isn't obsolete too. So if you withdraw USD, a customer who had chosen it is asked for a
currency, and doesn't get an older JPY. Newer values are untouched. A draft doesn't say what was on
screen, which sets two limits:
- A value that's forgotten may be the one that was on screen. The user is then asked again.
- An older value may still show after other edits, such as a changed table or a removed equivalence,
  with nothing needed or listed.

`needed` lists each required field of the record that's empty, unless it's *let off*. A choice is
let off when one table that applies leaves it nothing by itself: the table's choices are all made
and it allows nothing for them, or one of them is itself let off. So a country with no regions needs
no region. If tables each offer something but agree on nothing, the choice is needed though it has
no options, and the user has to change one that it depends on.

`needed` also lists each empty choice that a needed one is *waiting for*, which is one that it
depends on through a table that applies, and so on up the chain. An optional field is listed for no
other reason. Each is listed once, in the order of `fields`.

Each `Loss` has the `field` and the `value` that were on screen, and a `reason`. That's
`:no_exact_translation(target)` if the target has no way to say the value, and either field has a
translation. A translated value that breaks a limit or a table is a `:misfit`, like any other.

A carried value isn't a loss, but the user may want to check it. So `translated` lists each active
value that's now a different value in an equivalent field, as a
`Translated { field, value, target, new_value }`, in the same order as the losses.

Both lists and a draft hold values that the user has entered, and the lists even hold secret ones,
so keep them and their texts out of logs. Fields are listed in the order that they were described,
except that a choice is moved ahead of any field that depends on it. Choices that are moved for one
table come in the order of its `depends_on`.

A change takes time in proportion to the size of the schema, and of what has been entered. With
5,000 categories and 105,000 fields, that's a few milliseconds. So does resuming, except that a
value that its own field can't take is tried against each equivalent text or number whose limits or
unit differ from the others'.

## Keeping secrets out of drafts
```stet
import local/rekind { Description, Field, Record, Schema }

fn main() {
  schema = Schema(Description { fields: [Field.text("holder"), Field.text("number").secret()] })
  var record = Record(schema).enter("holder", :text("Ann")).record
  record = record.enter("number", :text("4242")).record

  draft = record.draft()
  for entry in draft { Console.print("saved: {entry.field} = {entry.value}") }
  Console.print("needed: {Record.from_draft(schema, draft).needed().join(", ")}")
}
```
```text
saved: holder = Ann
needed: number
```
A `text` or a `number` may be marked `.secret()`, whether it's required or optional. Marking any
other kind is the `Flaw` `:unsuited_secret(field)`. A draft leaves out every value that was entered
or loaded in a secret field, active or parked, so a user who resumes is asked for it again if it's
required. A draft from before the field was marked still opens with the value, which may then be
carried into another secret field. It's saved again without it.

**The mark only affects drafts.** In the record, a secret value is carried, parked and restored like
any other, and it's in `values()`, `parked()`, the losses and `translated`. The new record keeps
nothing of one that's replaced or cleared.

**Mark a secret field's equivalents too.** If it's equivalent to a field that isn't secret, directly
or through a chain, that's the `Flaw` `:unmarked_equivalent(secret, unmarked)`. So it can't be
equivalent to a choice or a `one_of`.

## What's proved
These hold for every description that `Schema` accepts, and every record of it. Where they follow a
value from one field to another, it's the value that means the same there.
- The schema has just the fields, variants, limits, marks, tables and rows that you described, and
  each field has just the translation that you gave it. Two fields are equivalent just when a list,
  or a chain of lists, joins them. A secret field's equivalents are all secret.
- A field shows the newest entry, of its own or its equivalents', for which it allows a value that
  means exactly the same. So a carried value means what was entered, however many variants it has
  passed through. No change rewrites an entry, or adds any but the one that was made.
- A record never holds a field whose variant isn't chosen, or a value that your description forbids.
  A change is accepted just when its field is in the record, and its value is allowed or is an empty
  text. `fields` lists just those fields, and `options` just the options that a choice could hold.
- After any change, the field can be put straight back, and then every active value is as it was,
  and spelled as it was. The same values are parked too, apart from any that the change entered
  again or cleared away.
- No older parked value takes an entry's place in a field that could hold the entry. Until the entry
  is replaced or cleared, such a field has it or a value that was entered since. Where it doesn't
  fit, as when a returning choice rules it out, an older value may show. If the user then changes a
  field that rests on that older value, it counts as the newer one.
- Changing a field renews each choice that it rests on, unless the change is idle
  or altered that choice. The rule above then protects the choice too.
- A blank for an empty field gives back the very same record, and lists nothing as lost or
  translated. So does any change that's made a second time at once, and it's never refused.
- The losses are just the values that a change takes out of the record, apart from the one that it
  replaces or clears. Each is parked, under its own field or an equivalent one.
- `translated` has just the active values that an equivalent field now has as a different value
  with the same meaning.
- After a change, each parked value is still parked or has become active. The one exception is that
  `clear` forgets those of that field and its equivalents that the field could hold. The value that
  a change replaces or clears isn't parked. `parked` lists all that's parked, and nothing else.
- `needed` has just the required fields of the record that are empty and aren't let off, and the
  empty choices that a needed one is waiting for. It has each once, in the order of `fields`.
- An empty text is never active, parked, in a record's draft or listed as a loss. Entering one gives
  the same outcome as `clear`, and is refused just when that is.
- `load` gives a record with just the stored values, apart from empty texts, and nothing parked. It
  only refuses an unknown field, or values that no record could have, so it never refuses a record's
  own `values()`.
- `from_draft` keeps every entry of a draft in its order, apart from empty texts and the values that
  it forgets for an obsolete one. It only refuses a draft that names an unknown field.
- Each obsolete value is parked on resuming. Then and after any changes, its field and the
  equivalents only show what was drafted after it, or has been entered since.
- Resuming a record's draft and saving it again gives the same draft, under any description that
  marks none of the draft's fields as secret, and under which none of its values is forgotten.
- Under the same description, each field that isn't secret resumes with the same active and parked
  values, with equivalent ones in the same order.
- Whatever description a record's draft is resumed under, the last value that was entered is held
  wherever it fits, unless it's a secret. No other value in it that a change entered or renewed
  gives way to an older one in a field that could show it.
- A draft has no value of a secret field or its equivalents, and has all the record's other entries,
  in their order. After resuming under the same description, those fields are empty and have nothing
  parked, whatever is then done with the others.

core/spec/ defines what a description permits, and what a value means.
core/laws/ states the rules that span several calls. The proofs rely on
the claims of Stet's std and `graph`. They cover the calls that return, so nothing is proved about
panics. That a schema has no field twice is checked as it's built.

## What's only tested
Generated descriptions, changes, drafts and damaged records are compared with a plain model, both
with translations and without. Beside the rules above, that tests:
- that `Schema` accepts a sound description, and when it refuses an equivalence, a cycle, a table
  that never applies or two options that mean the same, and which fields it names for an unmarked
  equivalent
- that the switch after an entry keeps the entry if it would with nothing parked, unless a parked
  choice returns where the user has settled on none (see NOTES.md)
- that marking fields as secret changes no answer of a record, apart from its draft
- the reason for a loss or a refusal, which is `clear`'s for an empty text, and which field `load`
  blames
- that a change lists no loss or translated value twice, the order of those and of the options, and
  that a choice is listed before the fields that depend on it

Another generated test compares whole records, to see that they keep nothing of a value that was
replaced or cleared. Only examples test the other flaws, the rest of the fields' order, the
messages' words and a draft's JSON, old or new. test/speed.stet times the calls on schemas of
several shapes, and typing in a secret field.
