# Reviews

## 2027-01-08, at db5ff9b
I found one bug. It needs a secret field with equivalents that aren't secret. I found none where
there are no secrets, or where all of a secret field's equivalents are marked, as README.md advises.

### What I tried
All of it went through a caller that added the package, with each resumed draft passed through JSON.
- The ticket's eight cases, which all gave its answers.
- 240,000 random changes to 4,000 random descriptions, with nested variants, tables, words, units
  and secrets, against a model of my own. Values, parked values, losses, what's needed, the fields'
  order and which changes are refused all agreed. No draft held a secret value, and taking the marks
  off changed only the drafts.
- An empty description, dots, quotes and no characters at all in a name, control characters and
  emoji in a value, the least and greatest Int, and the greatest unit.
- 105,000 fields, a chain of 100,000 choices, 25 nested variants and a text of 20 MB. No change,
  load or resume took over 60 ms, and nothing panicked.
- The gaps that README.md and NOTES.md name. A returning choice that rules out a later entry, a
  changed unit or type, and a removed field all do what's written there. The others are below.

### Bug: an older parked value fills a secret field on resuming, if the secret was entered again
A one_of `method` has the variants `gift`, `debit` and `card`. Each has a required text `number`,
and the three are equivalent. The debit's has `max_chars: 4`, and only the card's is secret.
1. Choose gift, and enter "GIFT-777".
2. Switch to debit, which parks that, and enter "5555".
3. Switch to card, and enter "4242".
4. Switch to debit, which shows "4242".
5. Enter "4242" there again, as a form does when it posts the box.
6. Save the draft, resume it under the same description, and switch to card.

**The right answer:** `method.card.number` is empty and needed, as it is if step 5 is left out. The
ticket says that a customer who resumes is asked for a secret again. By NOTES.md's last rule,
"GIFT-777" would take the secret's place, since it's older and within the limits of the field that
the secret was entered in. So the draft should leave it out (rules 3 and 7).

**What it did:** the draft has `method.gift.number = "GIFT-777"`. After step 6 the card's number is
"GIFT-777", nothing is needed and nothing is listed, so the record looks ready to submit with the
wrong number. Without saving and resuming, the card has "4242".

### For the owner to decide
I saw each of these, and README.md or NOTES.md allows it. The first six only arise if a secret field
has an equivalent that isn't secret. **Should that be a flaw in a description?** That would end all
six, and the bug too.
1. **`load` can put a secret in a draft.** With the description above, enter "4242" in the card,
   switch to debit, and load the record's own `values()`. The draft now has "4242".
2. **So can the smallest edit.** Enter a number in the card, switch to gift, and enter it there with
   a space after it. The draft has the whole number. A number that's first entered in the debit and
   then carried into the card is drafted too.
3. **An older value can return after resuming, in three more ways.** Each time, nothing is needed.
   - Give the card's number `max_chars: 4`, the debit's no limit, and add an empty variant `cash`.
     Enter "555555" in the debit and then "4242" in the card, so that the debit shows "4242" too.
     Switch to cash, save, resume and switch to debit. It has "555555".
   - Let the three be numbers: 1 to 9 for gift, 10 to 99 for debit, and any for card. Enter 5, 15
     and 123 in turn. Switch to gift, save, resume and switch to card. The secret field has 5.
   - Save with "G" in the gift and a later "4242" in the card, and only then make them equivalent.
     The card resumes with "G". This is NOTES.md's third open question.
4. **A draft drops a parked value that isn't secret.** Save after step 4 above, and "GIFT-777" is
   gone. This is the first open question.
5. **It drops an active one that matches an old secret.** Enter "42" in the card and clear it, and
   then enter "42" in the gift. The gift's number is empty on resuming.
6. **A path can give a secret away.** Carry the secret "visa" into an equivalent one_of, and fill in
   a field of that variant. The draft has that field's path, with "visa" in it.
7. **A record keeps every secret that was replaced or cleared, even if it has no equivalent.** If a
   form calls `enter` at each keystroke, typing 4,000 characters takes 2.5 s in all in a secret
   field, and 10 ms in an unmarked one. Typing 8,000 takes 29 s, though no call took over 14 ms.

## 2027-01-08, at b666ae7
I found no new bug. The code hasn't changed since the review above, so its bug is still open. I left
out secrets with unmarked equivalents, which that review covers.

### What I tried
The calls all went through a caller that added the package.
- 180,000 random descriptions, over half of them with a mistake, against a check of my own. `Schema`
  accepted just the sound ones.
- 15,000 drafts, each resumed after random edits to its description's equivalences, tables,
  translations, kinds, limits, options, marks or order. Every drafted value was active or parked,
  and saving again left out only those of fields that had become secret.
- 380,000 random changes, each made again under a shuffled description that lists its tables and
  equivalences twice. The values and drafts agreed. Each was also repeated and then taken back,
  which found gap 2 below.
- A draft's JSON cut short at each byte, written twice, or with a fraction, a number out of range or
  a repeated key. All were refused. One with each entry twice, or inside another, resumes properly.
- 64 tasks that share a schema and start from one record, README.md's three examples, and
  `stet release`. All passed.
- A tree of 333,000 fields that's 7 variants deep, 1,000 nested variants, a table of 490,000 rows
  and 100,000 secrets joined in pairs. No schema took over 2 s, and no change over 40 ms. A table's
  width does multiply the time for each parked value or option, which is more than README.md says.
  But with 20,000 of those, it takes 3,000 columns to reach 1.7 s, and no real table is that wide.

### For the owner to decide
I saw each of these, and README.md or NOTES.md allows it. The first two are the nearest to bugs.
In both, a `currency` depends on a `country`: DE allows EUR, US allows USD, and CH allows both.
Choose DE, EUR, US, USD, CH and DE, so that EUR has come back by itself. Going back to CH gives USD.
**Should a blank for an empty field, or a repeated switch, count as making other choices again?**
1. **A blank box lets a parked value beat a later entry.** Add an optional choice `plan` that
   depends on the currency, and is empty. Before going back, enter an empty text in it, as README.md
   says that a form may. CH then has EUR, USD stays parked and nothing is listed, though the user
   only switched away and back.
2. **So can a double click.** Put both fields in a card, and equivalent ones in a bank, where the
   country depends on the currency instead. In the card, make the last switch to DE twice. CH again
   has EUR. It has USD if the bank's table is removed, though the bank was never chosen.
3. **A changed description can swap a value on screen for an older one, with nothing needed or
   listed.** The form looks ready to submit. Should `from_draft` report that, or ask again?
   - A card allows JPY and USD, and a bank allows USD but not JPY. Choose card, JPY, bank, USD and
     card, enter the amount 50, and save. Remove the option USD. The draft resumes as 50 JPY.
   - Enter "Annabel Lee" as a bank's owner, and "Bo" as a card's equivalent holder, which has
     `max_chars: 8`. Switch to bank, which shows "Bo", and save. Remove the equivalence. The owner
     resumes as "Annabel Lee".
4. **A slip in a table lets a required choice off, and isn't a flaw.** Give `region` one table with
   just the US's row and another with just Australia's. No record can ever have a region, and one
   with only the US needs nothing. Nor does a payment need a currency if its method has no row.
5. **Removing a variant refuses the drafts of users who had left it.** Enter "Ann" in a card, switch
   to bank and save. With the card removed, that draft is refused. A caller who drops the unknown
   entry would lose the bank's owner too, since "Ann" is only saved under the card.
6. **`max_chars` counts code points, which no document says.** With a limit of 4, "José" is refused
   as too long if its accent is a code point of its own.
