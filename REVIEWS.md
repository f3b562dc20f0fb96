# Reviews

## 2027-01-08, at e4d4e9e

I read the rules and the views, and drove the built site in Chromium, at a desk's size and a phone's.
I tried corrections of spares, loans, set-aside copies and finished rows, old sheets after them, odd
text in sheets, fast and slow scans, double clicks and taps, two tabs, starting empty and Undo, and
whole and cut-short backups. With 1,000 readers, 1,000 reservations and 6,000 copies, no sheet took
over 3 seconds to preview or to load. No-shows and coming back were only read, and not driven.

Each case starts from a fresh sample valley on 2027-01-08. In a sheet, `→` is a tab.

### Bugs, worst first

**1. After a copy's author is corrected, an old sheet brings back a reservation that was filled.**

1. Load this as On the van, with its mistyped author.
   ```
   barcode,title,author
   B300,Pale Fire,Vladimir Nabakov
   ```
2. Load this as Reservations.
   ```
   reader,title,reserved
   Tom Reddick,Pale Fire,2026-12-01
   ```
3. On Today, hand B300 over to Tom, and take it back. His row would now be skipped as over.
4. Correct B300's author to Vladimir Nabokov.
5. Load the sheet of step 2 again, with a new row, `Walt Dunning,Pale Fire,2027-01-05`.

*Right:* Tom's row is skipped as over, and Walt gets B300. README.md says that "No sheet brings back
a reservation that has ended in any way", and of a correction, that one that has ended "stays over".

*Seen:* "Load 2 rows", with no note. Tom is back in line from Dec 1, B300 is set aside for him though
he has just returned it, and Walt waits.

**2. Ditto marks in a pasted sheet lose a row without warning, and spoil the row above it.**

Paste this as Reservations, where each `"` is a cell that holds just that mark.

```
reader→title→author→reserved
Tom Reddick→Persuasion→Jane Austen→2026-12-01
Walt Dunning→Emma→"→2026-12-02
Nora Finch→Sanditon→"→2026-12-20
```

*Right:* each row is loaded or listed as skipped, or else the sheet is refused, as it is for some
other stray quotes. README.md says that invalid rows "are listed and skipped", and no reader should
lose their place unannounced.

*Seen:* "Load 2 rows", with no note. Nora has no reservation for Sanditon. Walt's is dated Dec 20,
which is her date, and not Dec 2. An On the van sheet with `B401→Sanditon→"` above `B402→Lady Susan→"`
does the same: B402 is never added, and B401's author is "B402→Lady Susan".

**3. A slow scan saves the Away form, with a date that nobody chose.**

On Today, press **Mark away…** on Mabel Okafor's row, untick Until further notice, and enter
02/01/2027. Click the date's month, and scan B102 at 100 ms a key.

*Right:* the form stays open and nothing is saved, as at 10 ms a key. README.md says that "scanning a
known book doesn't save the Away form", and that "A barcode may be keyed at any speed".

*Seen:* the form is saved. Mabel is "Away until Oct 2", and her Gilead is listed to go to the shelves.

### For the owner to decide

README.md or a ticket allows each of these, but they could hurt. I saw each one happen.

- **Putting two swapped barcodes right can let a newer reservation jump the line.** Correct B201 to
  Piranesi, by Susanna Clarke, and then B204 to Gilead, by Marilynne Robinson. The one Piranesi goes
  to Rosa (since Jan 3), and Hattie (since Dec 11), who had it and is ahead today, waits. The forms
  do say so, one step at a time.
- **Correcting a copy that's out strands whoever reserved it under the mistake, with no warning.** Tom
  has B300 out as Pale Fier, and Walt reserves that. Correct it to Pale Fire, and take it back. The
  form names nobody, the slip says "Nobody is waiting for it", and Walt waits for a book that doesn't
  exist.
- **A reader who was handed the wrong book isn't put back in line.** Hand B201 to Mabel, and correct
  it to Home. She never got Gilead, has no reservation for it, and the form doesn't mention that.
- **Picking a suggested title keeps the old author.** Correct B210, pick Lonesome Dove, and save. It's
  now a new book by Jane Austen, and Otis and Rosa go on waiting. A sheet's preview notes a known
  title with a new author, but this form doesn't.
- **A scanner that ends with two Enters saves a correction.** In the ticket's case 8, B219 becomes
  "HolesB102".
- **An old Due back sheet lends a struck-off copy again.** Take back B102, strike it off, and load its
  old row. Tom is asked for a book that he has returned.
- **Striking off isn't refused when another tab has lent that copy since the question opened.** The
  new loan goes with it, unannounced.
