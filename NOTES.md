# Notes

## Open questions
SPEC.md is a short brief, so these were decided without the owner. tests/open_questions.tests shows
the awkward cases.
- **Do fields that share a name carry over by themselves?** No. Only a declared equivalence carries
  a value, since a card's `number` must never become a bank account's `number`.
- **What if a field could take either the value on screen or a parked one?** It gets the one that
  was entered last, and a choice counts as entered again whenever the user changes a field that
  rests on it. So the one on screen only gives way if it has come back by itself and nothing has
  been built on it since. It's then parked and listed as a loss. To have it always win, a record
  would have to remember its last switch, or switching straight back couldn't restore the other.
- **May a parked value return while a later one doesn't fit?** Yes. Go from Texas to New South Wales
  and back to the US, and Texas returns. The later value isn't overwritten: it's parked, listed as a
  loss, and comes back when it fits.
- **May a returning choice rule out a later entry?** Yes, where the user has settled on no other:
  the choice would be empty, or its value came back by itself, with that entry or after it. Send a
  book by air and switch back to a drill, and its returning lithium cell parks "air", as a listed
  loss. The alternative is to leave the choice parked, and ask for it again.
- **Does switching away and straight back restore the parked values too?** All but any that the
  user took up on the way, by entering it again or by clearing a field that it fits. Neither is
  listed as a loss. The value that's put back counts as newly entered.
- **Is a cleared dependent choice gone for good?** No. It's parked like any other value, or else
  switching back couldn't restore it.
- **Is a required choice needed if its table offers nothing?** Not once the choices that it depends
  on are made, or a country with no regions could never be submitted. A missing row offers nothing.
  So if two tables conflict, a parcel with no carrier looks complete. The alternative is to list
  such a field as blocked.
- **What if it's waiting for a choice that's still empty?** It has no options, but is needed. If
  that choice is optional, it isn't listed, so the user is sent to a field that they can't fill in
  yet. The alternatives are to list the optional choice too, or to refuse such a description.
- **Is an empty text a value?** Yes, but a required field that holds one is still needed, even if
  it can hold nothing else. It's carried, hides an older parked value and is listed as a loss, so a
  form should call `clear` for a blank box. The alternative is to treat entering one as clearing.
- **May a draft be resumed after its description has changed?** Yes, but no losses are listed. A
  value that no longer fits is parked, a new equivalence can put an older value in place of an
  active one, and a removed field gets the whole draft refused. The alternative is for a draft to
  say which values were active, so that resuming it can list losses.

## What must always hold
1. My record never holds a field or a choice that its current variants and choices forbid.
2. If I switch away and straight back, every value is as it was.
3. A parked value never overwrites something that I've entered since. The open questions say when a
   returning choice may still rule such an entry out.
4. No value leaves my record without being listed as a loss, and a listed value is parked.
5. I'm told exactly which required fields I still have to fill in.
6. A parked value is kept until it's active again, unless I clear a field that it would appear in.
7. My stored values load just as they were, and my draft comes back with its parked values too.

## Other rules
- The value that a user replaces or clears isn't a loss, and isn't parked.
- A value is carried as it is. It's never cut short, rounded or converted to another type.
- Replacing a carried value replaces it for all its equivalent fields, so the old one never returns.
- Clearing a field also forgets any parked value that would otherwise appear in it. This is the only
  way that a parked value is forgotten.
- When `load` refuses a record, it names a field that's at fault given the other stored values.
