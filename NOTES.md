# Notes
In all these rules, two values are the same if they mean the same. README.md explains the terms.

## What must always hold
1. My record never holds a field or a choice that its current variants and choices forbid.
2. If I switch away and straight back, every value is as it was, and is spelled as it was.
3. A parked value never overwrites something that I entered since, in whatever words or unit. That
   holds when I resume my draft too, even if the fields have been made equivalent or my entry has
   become obsolete. A returning choice may still rule my entry out, as below, and a draft has no
   trace of a secret that I entered.
4. No value leaves my record in a change without being listed as a loss, unless it's the one that I
   replaced or cleared. A listed value is parked, and is kept until it's active again, unless I
   clear a field that it would appear in, or resume a draft that leaves it out by rule 7.
5. A carried value means exactly what I entered, however many variants it has passed through. If
   it's carried as a different value, it's listed as translated.
6. I'm told exactly which fields I still have to fill in. If nothing is needed, every required field
   in my record has a value or is let off. If a choice is needed, so is every empty choice that it's
   waiting for.
7. My stored values load just as they were. My draft comes back with its parked values too, apart
   from secret values and those that are forgotten for a later one that's obsolete.
8. A draft never holds a value of a secret field or its equivalents, so they're all empty when I
   resume under the same description. Marking fields as secret changes no other answer of a record.
9. An empty text is never active, parked, in a new draft or listed as a loss.
10. A blank for an empty field, or a change that I repeat at once, makes no difference to any later
    answer or draft.

## Other rules
The owner has settled these.

### Changes
- A change is repeated "at once" if only blanks for empty fields and refused changes come between.
  It isn't a repeat if it's made again after any other change, or after saving and resuming.
- A value on screen only gives way to a parked one if it came back by itself, and nothing has been
  built on it since. It's then parked and listed as a loss.
- A returning choice may rule out a later entry where the user has settled on no other: the choice
  would be empty, or its value came back by itself, with that entry or after it. Send a book by air
  and switch back to a drill, and its returning lithium cell parks "air", as a listed loss.
- A parked value that the user enters again or clears away isn't listed as a loss. A value that they
  put straight back counts as newly entered.
- Replacing a carried value replaces it for all its equivalent fields, so the old one never returns.

### Translations
- A value is never cut short. Only a translation changes its spelling or its type, so the "3" in a
  text with no unit isn't the number 3.
- A text with a unit doesn't take a text that the unit doesn't cover, such as "2.5", from another
  field.
- Words that list no option are still a translation, so they don't cover a removed option.
- The reason for a loss goes by the field that was on screen and the target, wherever the value was
  first entered. If either has a translation, a wrong type or a missing option is no exact
  translation.
- If a field with a unit has changed between a text and a number since a draft was saved, its
  drafted "3" or 3 is still read, and shown in the new type. Without a unit it's parked.

### Schemas and loading
- `Schema` accepts a text with `max_chars: 0`. It can hold nothing, so it's always needed if it's
  required.
- When `load` refuses a record, it names a field that's at fault given the other stored values.
