# Notes

## Open questions
- Is a change repeated "at once" if a draft is saved and resumed between the two clicks? For now it
  isn't, so the second makes its choices again, as it always has. A draft doesn't say which change
  was the last, and its format has to stay. It only matters where two choices rest on each other
  through their equivalents.

## What must always hold
1. My record never holds a field or a choice that its current variants and choices forbid.
2. If I switch away and straight back, every value is as it was, and is spelled as it was.
3. A parked value never overwrites something that I entered since, in whatever words or unit, even
   when I resume my draft after the fields were made equivalent. A returning choice may still rule
   such an entry out, as below, and a draft has no trace of a secret that I entered.
4. No value leaves my record in a change without being listed as a loss, and a listed value is
   parked. One that's carried as a different value is listed as translated.
5. I'm told exactly which fields I still have to fill in. If nothing is needed, every required field
   in my record has a value or is let off. If a choice is needed, so is every empty choice that it's
   waiting for.
6. A parked value is kept until it's active again, unless I clear a field that it would appear in,
   or resume a draft in which it's older than an obsolete value.
7. My stored values load just as they were, and my draft comes back with its parked values too,
   apart from secret values and those that are forgotten for an obsolete one.
8. An empty text is never active, parked, in a new draft or listed as a loss.
9. A carried value means exactly what I entered, however many variants it has passed through.
10. A draft never holds a value of a secret field or its equivalents, so they're all empty when I
    resume under the same description.
11. Marking fields as secret changes no answer of a record, apart from its draft.
12. A blank for an empty field, or a change that I repeat at once, makes no difference to any later
    answer or draft.
13. When I resume a draft, an older value never takes the place of an obsolete one.

In all these rules, and those below, two values are the same if they mean the same.

## Other rules
The owner has settled these.
- Only a declared equivalence carries a value. A card's `number` never becomes a bank account's
  `number` just because they share a name.
- If a field could take either the value on screen or a parked one, it gets the one that was entered
  last. A choice counts as entered again whenever the user changes a field that rests on it, apart
  from rule 12. So the one on screen only gives way if it has come back by itself and nothing has
  been built on it since. It's then parked and listed as a loss.
- A parked value may return while a later one doesn't fit. Go from Texas to New South Wales and back
  to the US, and Texas returns. The later value is parked, listed as a loss, and comes back when it
  fits.
- A returning choice may rule out a later entry where the user has settled on no other: the choice
  would be empty, or its value came back by itself, with that entry or after it. Send a book by air
  and switch back to a drill, and its returning lithium cell parks "air", as a listed loss.
- Switching away and straight back restores the parked values too, apart from any that the user took
  up on the way, by entering it again or by clearing a field that it fits. Neither is listed as a
  loss. The value that's put back counts as newly entered.
- A dependent choice that a change clears is parked like any other value.
- An empty choice is let off only when one table that applies leaves it nothing by itself: the
  table's choices are all made and it allows nothing for them, or one of them is itself let off. A
  missing row allows nothing. Every other empty required field in the record is needed, even a
  choice that has no options because its tables disagree or are waiting.
- Each empty choice that a needed choice depends on, through a table that applies, is needed too. An
  optional field is needed for no other reason.
- An empty text is no value. Entering one is clearing, `load` and `from_draft` pass over one unless
  its field is unknown, and no option or variant may have one as its name. Spaces are a value.
- Resuming a draft under a changed description lists no losses, parks what no longer fits, and
  refuses the whole draft if it has a removed field.
- A drafted value is obsolete if neither its field nor any equivalent could take it, going by kinds,
  options, limits and translations, and ignoring tables. Resuming keeps it parked, and forgets each
  older value of those fields that isn't obsolete too, even one that was on screen.
- If a field with a unit has changed between a text and a number since a draft was saved, its
  drafted "3" or 3 is still read, and shown in the new type. Without a unit it's parked.
- A value that was drafted before its field was marked may be carried into a secret field, even if a
  later secret was entered there and wasn't saved.
- Entering a value that came back by itself counts as entering it, though it's already shown.

These are smaller.
- A blank for an empty field, or a change that's refused, doesn't part a change from its repeat. Any
  other change does.
- The value that a user replaces or clears isn't a loss, and the record keeps nothing of it, even if
  it was secret.
- A value is never cut short or rounded. Only a translation changes its spelling or its type, so the
  "3" in a text with no unit isn't the number 3.
- A value that its field's translation doesn't cover is only the same as itself, in that field. A
  text with a unit doesn't take "2.5" from another field either.
- The reason for a loss goes by the field that was on screen and the target, wherever the value was
  first entered. If either has a translation, a wrong type or a missing option is no exact
  translation.
- Words that list no option are still a translation, so they don't cover a removed option.
- Replacing a carried value replaces it for all its equivalent fields, so the old one never returns.
- Clearing a field also forgets any parked value that would otherwise appear in it. This is the only
  way that a change forgets a parked value.
- When `load` refuses a record, it names a field that's at fault given the other stored values.
- `Schema` accepts a text with `max_chars: 0`. It can hold nothing, so it's always needed if it's
  required.
