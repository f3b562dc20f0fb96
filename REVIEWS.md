# Reviews

## 2027-01-08, at e4d4e9e

I read the rules and the views, and drove the built site in Chromium, at a desk's size and a phone's.
I tried corrections of spares, loans, set-aside copies and finished rows, old sheets after them, odd
text in sheets, fast and slow scans, double clicks and taps, two tabs, starting empty and Undo, and
whole and cut-short backups. With 1,000 readers, 1,000 reservations and 6,000 copies, no sheet took
over 3 seconds to preview or to load. No-shows and coming back were only read, and not driven.

Each case starts from a fresh sample valley on 2027-01-08. In a sheet, `→` is a tab.

### Bugs, worst first

**1. After a copy's author is corrected, an old sheet brings back a reservation that was filled.**

1. Load this as On the van, with its mistyped author.
   ```
   barcode,title,author
   B300,Pale Fire,Vladimir Nabakov
   ```
2. Load this as Reservations.
   ```
   reader,title,reserved
   Tom Reddick,Pale Fire,2026-12-01
   ```
3. On Today, hand B300 over to Tom, and take it back. His row would now be skipped as over.
4. Correct B300's author to Vladimir Nabokov.
5. Load the sheet of step 2 again, with a new row, `Walt Dunning,Pale Fire,2027-01-05`.

*Right:* Tom's row is skipped as over, and Walt gets B300. README.md says that "No sheet brings back
a reservation that has ended in any way", and of a correction, that one that has ended "stays over".

*Seen:* "Load 2 rows", with no note. Tom is back in line from Dec 1, B300 is set aside for him though
he has just returned it, and Walt waits.

**2. Ditto marks in a pasted sheet lose a row without warning, and spoil the row above it.**

Paste this as Reservations, where each `"` is a cell that holds just that mark.

```
reader→title→author→reserved
Tom Reddick→Persuasion→Jane Austen→2026-12-01
Walt Dunning→Emma→"→2026-12-02
Nora Finch→Sanditon→"→2026-12-20
```

*Right:* each row is loaded or listed as skipped, or else the sheet is refused, as it is for some
other stray quotes. README.md says that invalid rows "are listed and skipped", and no reader should
lose their place unannounced.

*Seen:* "Load 2 rows", with no note. Nora has no reservation for Sanditon. Walt's is dated Dec 20,
which is her date, and not Dec 2. An On the van sheet with `B401→Sanditon→"` above `B402→Lady Susan→"`
does the same: B402 is never added, and B401's author is "B402→Lady Susan".

**3. A slow scan saves the Away form, with a date that nobody chose.**

On Today, press **Mark away…** on Mabel Okafor's row, untick Until further notice, and enter
02/01/2027. Click the date's month, and scan B102 at 100 ms a key.

*Right:* the form stays open and nothing is saved, as at 10 ms a key. README.md says that "scanning a
known book doesn't save the Away form", and that "A barcode may be keyed at any speed".

*Seen:* the form is saved. Mabel is "Away until Oct 2", and her Gilead is listed to go to the shelves.

### For the owner to decide

README.md or a ticket allows each of these, but they could hurt. I saw each one happen.

- **Putting two swapped barcodes right can let a newer reservation jump the line.** Correct B201 to
  Piranesi, by Susanna Clarke, and then B204 to Gilead, by Marilynne Robinson. The one Piranesi goes
  to Rosa (since Jan 3), and Hattie (since Dec 11), who had it and is ahead today, waits. The forms
  do say so, one step at a time.
- **Correcting a copy that's out strands whoever reserved it under the mistake, with no warning.** Tom
  has B300 out as Pale Fier, and Walt reserves that. Correct it to Pale Fire, and take it back. The
  form names nobody, the slip says "Nobody is waiting for it", and Walt waits for a book that doesn't
  exist.
- **A reader who was handed the wrong book isn't put back in line.** Hand B201 to Mabel, and correct
  it to Home. She never got Gilead, has no reservation for it, and the form doesn't mention that.
- **Picking a suggested title keeps the old author.** Correct B210, pick Lonesome Dove, and save. It's
  now a new book by Jane Austen, and Otis and Rosa go on waiting. A sheet's preview notes a known
  title with a new author, but this form doesn't.
- **A scanner that ends with two Enters saves a correction.** In the ticket's case 8, B219 becomes
  "HolesB102".
- **An old Due back sheet lends a struck-off copy again.** Take back B102, strike it off, and load its
  old row. Tom is asked for a book that he has returned.
- **Striking off isn't refused when another tab has lent that copy since the question opened.** The
  new loan goes with it, unannounced.

## 2027-01-08, a second look, at 019f960

I drove the built site in Chromium where the review above didn't go: three runs of no-shows, coming
back by hand and by date, reopened and rescheduled stops, renamed readers, sheets in another order,
and long lines for one title. I also tried CSV files in several encodings and separators, time zones,
the browser's Back button, two tabs, a killed browser, full and damaged storage, and stacks of scans
in a van of 3,800 copies with the processor slowed six times. The rules for no-shows and coming back
held, and no scan was lost. The code hasn't changed, so the three bugs above are still open.

Each case starts from a fresh sample valley on 2027-01-08.

### Bugs, worst first

**1. If a reader is renamed before their reservation ends, old sheets bring it back.**

1. Load this as Readers, with its mistyped name.
   ```
   reader,stop
   Ada Nwe,Alder Ford
   ```
2. Load this as Reservations.
   ```
   reader,title,reserved
   Ada Nwe,Dune,2026-12-01
   ```
3. In Records, rename her Ada New. On Today, hand Dune over to her.
4. Load both sheets again, with a new reservation, `Walt Dunning,Dune,2027-01-05`.
5. On Today, scan B216 to take Dune back.

*Right:* her reservation is skipped as over, and B216 goes to Walt. That's what happens if step 3's
handover comes before the renaming. README.md says that "No sheet brings back a reservation that has
ended in any way", and this is the very row that made it.

*Seen:* "Load 2 rows", with no note. Her old name is a second reader, in line from Dec 1. The slip
says "Alder Ford crate, for Ada Nwe", so her return goes straight back to her, and Walt waits.

**2. With a long line for a title, the slip opens scrolled past the crate that the book goes in.**

Load Reader 1 to Reader 20 as Readers, each as in `Reader 1,Larkspur`. Load a reservation for each,
as in `Reader 1,Braiding Sweetgrass,2027-01-02`. On Today, at 390 × 664 or 1280 × 720, take back B101.

*Right:* the slip opens on "Put it in the Heron Landing crate, for Cal Yazzie". SPEC.md says that the
page "tells her which later stop's crate to put it in". The questions on leaving and on a closed road
do open at their tops.

*Seen:* it opens at its foot, and the crate's name is out of sight until she scrolls up. The phone
shows just "Still in line", a list headed "1. Gus Tremblay", and **Done, it's there**. Gus isn't the
one who gets it. On a phone held sideways, at 844 × 390, six added readers are enough.

**3. Loading a sheet throws away the rows that it skipped.**

Paste this as Reservations, and press **Load 1 row**.

```
reader,title,reserved
Tom Reddick,Dune,2026-12-01
Ada New,Holes,2026-12-02
```

*Right:* Ada's row is still there, to load once she has been added. README.md says that "Rows that
haven't been loaded stay there until the page is reloaded."

*Seen:* the preview does list her row as skipped. But loading empties the box and that list, and
Undo brings back neither. The driver has to find and paste the sheet again.

### For the owner to decide

README.md allows each of these or is silent, but they could hurt. I saw each one happen.

- **On a full device, one Dismiss ends the warnings.** Fill the browser's storage, take back B101, and
  dismiss "Your changes couldn't be saved". A further return and a handover look saved and bring no
  new warning. A reload loses all three.
- **Loading Due back before Reservations forgets that a loan filled one.** Tom's reservation for a
  book that he has out is skipped, and isn't remembered as over. Once he returns it, the same sheet
  sets it aside for him again. In the other order, the row is skipped as over.
- **A reader can be a no-show for a book that they didn't know was coming.** Take back B101 at Alder
  Ford, and drive the run. Cal had nothing waiting that morning, and the slip doesn't say to phone
  him, but it counts against him.
- **Reopening a stop doesn't say whom to phone again.** Miss Alder Ford, and tell Mabel to come to
  Millrace. Put it back on the route, and drive on. Nothing says that she needs a second call, and
  Millrace's list has no row for her.
- **A make-up visit moves a stop's day for good.** Miss Alder Ford, edit its next visit to Jan 9, and
  drive it then. It's next due on Saturday, Jan 23, apart from the rest of its run.
- **Route shows no year.** Saltmarsh, mistyped as 2072-01-15, is saved and listed under a second
  "Friday, Jan 15". Nothing shows that it's 45 years off.
- **A scanner that ends with two Enters closes each slip unread.** B101 is recorded as in the Heron
  Landing crate, and the driver never sees that slip.
