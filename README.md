# rekind
When a user changes a payment method or a product's category, some of what they entered still
applies and some doesn't. This package switches a record from one variant to another. It carries
over the values that fit, and *parks* the rest, which sets them aside until they fit again. It also
clears the dependent choices that no longer make sense, all the way down through nested variants.
You get the new record, the fields that are still needed, and the losses to show before the user
confirms.

Add it with `stet add PATH/TO/rekind local/rekind`. It does no input or output.

## Switching a record
Describe the fields, make a `Schema` of the description, and start a `Record`. In this example a
customer fills in a card, and then switches to a bank, which doesn't take their currency.

```stet
import local/rekind { Description, Field, Record, Row, Schema, Table, Variant }

fn main() {
  card = Variant { name: "card", fields: [Field.text("holder"), Field.text("number")] }
  bank = Variant { name: "bank", fields: [Field.text("owner"), Field.text("iban")] }
  schema = Schema(Description {
    fields: [Field.one_of("method", [card, bank]), Field.choice("currency", ["EUR", "JPY"])],
    equivalences: [["method.card.holder", "method.bank.owner"]],
    tables: [Table {
      field: "currency",
      depends_on: ["method"],
      rows: [Row { when: ["card"], allow: ["EUR", "JPY"] }, Row { when: ["bank"], allow: ["EUR"] }],
    }],
  })

  var record = Record(schema).switch("method", "card").record
  record = record.enter("method.card.holder", :text("Ann")).record
  record = record.switch("currency", "JPY").record

  outcome = record.switch("method", "bank")
  for loss in outcome.losses { Console.print("{loss}") }
  Console.print("needed: {outcome.needed.join(", ")}")

  record = outcome.record  // The user confirmed. To cancel, keep the old record.
  for field, value in record.values() { Console.print("{field} = {value}") }
}
```
```text
currency (JPY) isn't offered for this method
needed: method.bank.iban, currency
method = bank
method.bank.owner = Ann
```
The card's holder has become the bank's owner. JPY is parked, and comes back if the customer returns
to the card. demo/main.stet goes on to a nested variant, and switches back.

## The calls
No call edits a record. `switch`, `enter` and `clear` are the three *changes*. Each returns an
`Outcome { record, needed, losses, translated }`, or fails with a `Refusal` if the field or the
value is forbidden. A value is *active* if a field of the record has it now.

| Call | What it does |
|-|-|
| `Record(schema)` | Starts a record with nothing entered. |
| `switch(field, to)` | Chooses a variant, or an option of a choice. |
| `enter(field, value)` | Enters a `:text(…)`, a `:number(…)` or a `:flag(…)`. |
| `clear(field)` | Empties a field. |
| `get(field)`, `values()` | Return active values. `values()` is what to store or submit. |
| `fields()`, `options(field)`, `needed()` | Say what to show, to offer and to ask for. |
| `parked()` | Lists the values that are set aside, with equivalent ones together. |
| `Record.load(schema, values)` | Starts from stored values, and fails if one is forbidden. |
| `draft()` | Saves an unfinished record. |
| `Record.from_draft(schema, draft)` | Resumes one. |

Losses, translated values and drafts all hold what the user has entered, and the first two even hold
secret values. So keep them and their texts out of logs.

## Describing a record
A field is a `Field.text`, a whole `number`, a `flag`, a `choice` or a `one_of`, whose variants have
fields of their own. A field that every variant has goes outside the `one_of`. A field is required
unless you add `.optional()`. Its path is its name, after the field and the variant that it's in, as
in `method.card.holder`.

A number may have a `min` and a `max`, and a text may have a `max_chars`. That counts code points,
and not the letters that a person sees. So "José" has four if its é is one code point, and five if
that's an e and a combining accent.

A description can also have these:
- **An equivalence** lists fields that mean the same thing, so that a value is carried between them.
  They have to be in different variants of some `one_of`. Fields that only share a name aren't
  equivalent. Nor are the fields inside two equivalent `one_of`s, translated or not, until you list
  them too.
- **A table** limits a `choice` or a `one_of` by one or more others. It applies while those are all
  part of the record, and then allows only what a matching row lists. So it allows nothing while one
  of them is empty, or if it has no row for them. If a field has several tables, each has to allow
  its choice.
- **A translation** lets equivalent fields use [different words or units](#translating-values).

`Schema(description)` fails with a `Flaw` if there's a mistake, such as an unknown path or option,
an option or a variant whose name is empty, or tables that form a cycle. Make a schema once, and
share it among records.

A record lists its fields in the order that they were described, except that a choice is moved ahead
of any field that depends on it. Choices that are moved for one table come in the order of its
`depends_on`.

## What a change does
### Which value a field shows
A field shows the newest value that fits it, of those that were entered in it or in an equivalent
field. The others are parked, and that includes a dependent choice that a change rules out. So an
older value may return while a later one doesn't fit. If a user goes from Texas to New South Wales
and then back to the US, Texas returns. New South Wales is listed as a loss, and is parked until it
fits again.

The value that a user replaces or clears is neither parked nor a loss, and the new record keeps
nothing of it. Clearing a field also forgets any parked value that would otherwise appear in it.
That's the only way that a change forgets a parked value.

A field *rests on* the `one_of`s around it and the choices in its tables, on those of its
equivalents, and on all that those rest on. Changing a field *renews* those choices, which means
that they count as just entered. Otherwise a parked choice could push one out at the next switch,
and the user's entry with it.

### Losses
A *loss* is an active value that a change parks, so it can still come back. Each `Loss` has the
`field` and the `value` that were on screen, and a `reason`. It prints as a sentence for the user.

### Blanks and repeats
An empty text is no value, so you can pass on a form's blank boxes as they come. Giving one to
`enter` or `switch`, for a field of any kind, does just what `clear` does. `load` and `from_draft`
pass over one, unless its field is unknown. A text of spaces is a value.

Two sorts of change are *idle*: clearing a field that's already empty, and repeating the change that
made the record, as with a double click. They give back the same record, list nothing as lost or
translated, and renew no choice. Entering a value that came back by itself isn't idle. Nor is the
first value that's entered after loading or resuming, since a draft doesn't say what the last change
was.

## What's still needed
`needed` lists each required field of the record that's empty, unless it's *let off*. A choice is
let off when one table that applies leaves it nothing by itself. Either the table's choices are all
made and it allows nothing for them, or one of them is itself let off. So a country with no regions
needs no region. If tables each offer something but agree on nothing, the choice is needed though it
has no options, and the user has to change one that it depends on.

`needed` also lists each empty choice that a needed one is *waiting for*, which is one that it
depends on through a table that applies, and so on up the chain. An optional field is listed for no
other reason. Each field is listed once, in the order of `fields`.

## Saving a draft
A draft has a record's active and parked values, and can be written as JSON. It lists them in the
order that they were entered, so keep that order. Under the same description, it comes back as it
was, apart from secrets.

```stet
import json
import local/rekind { Description, Entry, Field, Record, Schema }

fn main() {
  schema = Schema(Description { fields: [Field.text("holder"), Field.text("number").secret()] })
  var record = Record(schema).enter("holder", :text("Ann")).record
  record = record.enter("number", :text("4242")).record

  saved = json.encode(record.draft())
  Console.print(saved)

  resumed = Record.from_draft(schema, json.decode<List<Entry>>(saved))
  Console.print("needed: {resumed.needed().join(", ")}")
}
```
```text
[{"field":"holder","value":{"text":"Ann"}}]
needed: number
```

### Keeping secrets out of it
A `text` or a `number` may be marked `.secret()`, whether it's required or optional. Marking any
other kind is the `Flaw` `:unsuited_secret(field)`. A draft leaves out every value that was entered
or loaded in a secret field, active or parked, so a user who resumes is asked for it again if it's
required.

**The mark only affects drafts.** In the record, a secret value is carried, parked and restored like
any other, and it's in `values()`, `parked()`, the losses and `translated`. As with any value, the
new record keeps nothing of one that's replaced or cleared.

**Mark a secret field's equivalents too.** If it's equivalent to a field that isn't secret, directly
or through a chain, that's the `Flaw` `:unmarked_equivalent(secret, unmarked)`. So it can't be
equivalent to a choice or a `one_of`.

A draft from before a field was marked still opens with its value, and is saved again without it.
That value may be carried into another secret field, even if a later secret was entered there and
wasn't saved.

### Resuming after the description has changed
`from_draft` parks what no longer fits, and lists no losses. It refuses the whole draft if that has
a field that you've removed.

If fields have been made equivalent, the value that was entered last wins wherever it fits, and a
choice that was renewed counts from then. A draft from an earlier version of this package still
opens, but it only recorded the order among fields that were already equivalent. If others are
joined, the one of its values that's listed later wins, which may be the older. Saving it again
doesn't mend that.

A drafted value is *obsolete* if neither its field nor any equivalent could take it under the
description that resumes it. That goes by their kinds, options, limits and translations, and ignores
tables. `from_draft` keeps it parked, and forgets each older value of that field and its equivalents
that isn't obsolete too. So if you withdraw USD, a customer who had chosen it is asked for a
currency, and doesn't get an older JPY. Newer values are untouched.

A draft doesn't say what was on screen, which sets two limits:
- A value that's forgotten may be the one that was on screen. The user is then asked again.
- An older value may still show after other edits, such as a changed table or a removed equivalence,
  with nothing needed or listed.

## Translating values
Equivalent fields may say the same thing in different words or units. A field may have one
`Translation`, which says what its values mean. A value in a field without one means itself.

- **`:words`** give a meaning to some options of a `choice` or a `one_of`. That's a text that isn't
  empty, a number or a flag. An option that isn't listed means its own name.
- **A `:unit`** is a whole number of 1 or more, for a `number` or a `text`. A number there means
  itself times the unit. So does a text that's exactly a number as the package shows one, such as
  "3" or "-12".

```stet
import local/rekind { Description, Field, Record, Schema, Variant }

fn main() {
  shirt = Variant { name: "shirt", fields: [Field.choice("size", ["M"]), Field.number("grams")] }
  coat = Variant { name: "coat", fields: [Field.choice("size", ["Medium"]), Field.number("kg")] }
  schema = Schema(Description {
    fields: [Field.one_of("kind", [shirt, coat])],
    equivalences: [["kind.shirt.size", "kind.coat.size"], ["kind.shirt.grams", "kind.coat.kg"]],
    translations: [
      :words("kind.shirt.size", Map.of_pairs([("M", :text("Medium"))])),
      :unit("kind.coat.kg", 1000),
    ],
  })

  var record = Record(schema).switch("kind", "shirt").record
  record = record.switch("kind.shirt.size", "M").record
  for grams in [2000, 2500] {
    outcome = record.enter("kind.shirt.grams", :number(grams)).record.switch("kind", "coat")
    for item in outcome.translated { Console.print("{item}") }
    for loss in outcome.losses { Console.print("{loss}") }
  }
}
```
```text
kind.shirt.size (M) becomes kind.coat.size (Medium)
kind.shirt.grams (2000) becomes kind.coat.kg (2)
kind.shirt.size (M) becomes kind.coat.size (Medium)
kind.shirt.grams (2500) has no exact translation for kind.coat.kg
```
A carried value isn't a loss, but the user may want to check it. So `translated` lists each active
value that's now a different value in an equivalent field, as a
`Translated { field, value, target, new_value }`, in the same order as the losses.

**There's no rounding.** A field only shows a value that it can say exactly, so it can't show a
result that isn't whole, or is beyond the range of an Int. If the target has no way to say a value,
and either field has a translation, the reason for the loss is `:no_exact_translation(target)`. A
translated value that breaks a limit or a table is a `:misfit`, like any other.

**There's no merging of options,** so it's a `Flaw` if two options of a field mean the same. So is a
translation that has an unknown field or option, doesn't suit the field's kind or is its second. So
are a unit below 1, and a meaning that's an empty text.

**Meaning decides, and not spelling,** so a UK 8 isn't a US 8. Two values are the same if they mean
the same, whether they're replaced, entered again, cleared, renewed, parked or lost. A value that
its field's translation doesn't cover, such as "03", "2.5" or a drafted option that has been
removed, is only the same as itself, in that field. It's never carried to another, though its own
still takes it if it fits.

Calls and tables always use a field's own terms. Parked values and drafts keep each value as it was
entered, with that field, and a draft is read by the translations of the description that resumes
it. So if you change a unit, the numbers that were drafted in that field change their meaning.

## Speed
A change takes time in proportion to the size of the schema, and of what has been entered. With
5,000 categories and 105,000 fields, that's a few milliseconds. The same goes for resuming. Two
things add to it:
- A table's width, which is the number of choices that it depends on, multiplies the time for each
  value or option that's tried against it.
- On resuming, a value that its own field can't take is tried against each equivalent text or number
  whose limits or unit differ from the others'.

## What's proved
These hold for every description that `Schema` accepts, and every record of it. Where they follow a
value from one field to another, it's the value that means the same there. An *entry* is a value as
it was entered, with its field.

**A record obeys your description.**
- The schema has just the fields, variants, limits, marks, tables, rows and translations that you
  described. Two fields are equivalent just when a list, or a chain of lists, joins them.
- A record never holds a field whose variant isn't chosen, or a value that your description forbids.
- A change is accepted just when its field is in the record, and its value is allowed or is an empty
  text.

**Switching away and straight back restores every value.**
- After any change, the field can be put straight back. Every active value is then as it was, and is
  spelled as it was.
- The same values are parked too, apart from any that the change entered again or cleared away.

**A parked value never overwrites a later entry that fits.**
- A field shows the newest entry, of its own or its equivalents', for which it allows a value that
  means exactly the same.
- Until an entry is replaced or cleared, a field that could hold it has that value or one that was
  entered since. Where it doesn't fit, as when a returning choice rules it out, an older value may
  show. If the user then changes a field that rests on that older value, it counts as the newer one.
- A change renews each choice that its field rests on, unless it's idle or altered that choice. The
  choice is then protected as an entry is.

**A change alters or loses no value unseen.**
- A carried value means what was entered, however many variants it has passed through. No change
  rewrites an entry, or adds any but the one that was made.
- The losses are just the values that a change takes out of the record, apart from the one that it
  replaces or clears. Each loss is parked, under its own field or an equivalent one. The value
  that's replaced or cleared isn't.
- `translated` has just the active values that an equivalent field now has as a different value with
  the same meaning.
- After a change, each parked value is still parked or has become active. The one exception is that
  `clear` forgets those of that field and its equivalents that the field could hold.

**A record's lists are exact.**
- `fields` has just the fields of the chosen variants, `options` has just the options that a choice
  could hold, and `parked` has just what's parked.
- `needed` has just the required fields of the record that are empty and aren't let off, and the
  empty choices that a needed one is waiting for. It has each once, in the order of `fields`.

**Blanks and repeats do no harm.**
- An empty text is never active, parked, in a record's draft or listed as a loss. Entering one gives
  the same outcome as `clear`, and is refused just when that is.
- A blank for an empty field gives back the very same record, and lists nothing as lost or
  translated. So does any change that's made a second time at once, and it's never refused.

**What you save comes back.**
- `load` gives a record with just the stored values, apart from empty texts, and nothing parked. It
  only refuses an unknown field, or values that no record could have, so it never refuses a record's
  own `values()`.
- Under the same description, each field that isn't secret resumes with the same active and parked
  values, with equivalent ones in the same order.
- Under any description, `from_draft` keeps every entry of a draft in its order, apart from empty
  texts and the values that it forgets for an obsolete one. It only refuses a draft that names an
  unknown field.
- Resuming a record's draft and saving it again gives the same draft, so long as the description
  marks none of the draft's fields as secret, and none of its values is forgotten.

**The later value wins on resuming too.**
- Under any description, the last value that was entered is held wherever it fits, unless it's a
  secret. No other value in the draft that a change entered or renewed gives way to an older one, in
  a field that could show it.
- Each obsolete value is parked on resuming. Then and after any changes, its field and the
  equivalents only show what was drafted after it, or has been entered since.

**Secrets stay out of drafts.**
- A secret field's equivalents are all secret. A draft has no value of any of them, and has all the
  record's other entries, in their order.
- After resuming under the same description, those fields are empty and have nothing parked,
  whatever is then done with the others.

The proofs rely on the claims of Stet's std and `graph`. They cover the calls that return, so
nothing is proved about panics. That a schema has no field twice is checked as it's built.
core/laws/ states the rules that span several calls, and core/spec/ defines their terms.

## What's only tested
Generated descriptions, changes, drafts and damaged records are compared with a plain model, both
with translations and without. Beside the rules above, those tests check these:
- `Schema` accepts a sound description. It refuses an unsound equivalence, a cycle, a table that
  never applies and two options that mean the same, and it names the right fields for an unmarked
  equivalent.
- The switch after an entry keeps the entry if it would with nothing parked, unless a parked choice
  returns where the user has settled on none. NOTES.md has that rule.
- Marking fields as secret changes no answer of a record, apart from its draft.
- Each loss and refusal has the right reason, and `load` blames a field that's at fault. An empty
  text is refused for the same reason as `clear`.
- No loss or translated value is listed twice. Those and the options are in the right order, and a
  choice is listed before the fields that depend on it.

Another generated test compares whole records, to see that they keep nothing of a value that was
replaced or cleared. Only examples test the other flaws, the rest of the fields' order, the
messages' words and a draft's JSON, old or new. test/speed.stet times the calls on schemas of
several shapes, and typing in a secret field.

## Working on the package
AGENTS.md says where the code and the tests are. NOTES.md has the rules that must always hold, and
some finer ones that this page leaves out.
