# Bookmobile Stop Companion

This page guides the driver of a rural bookmobile from stop to stop. She carries reserved books in a
crate for each stop, and reaches each hamlet only every other week. The page lists what to hand over
and take back at each stop. When a wanted book comes back, it tells her which later stop's crate to
put it in. When a road is closed, it tells her whom to phone and which books to move.

The page has no server. It keeps its records in the browser, and opens without a signal once it has
been loaded. It's written in Stet, whose pages are experimental, and has been tried only in Chromium.

## A first run

1. Run `stet run --watch` in this folder, and open the address that it prints. The page starts with a
   sample valley. Go to **Load**, and press **Clear the sample** and then **Replace**.

2. Load four small sheets, in this order. For each, pick its tab, paste its rows, and press the
   **Load** button under the box. The visits are dated far ahead because a stop can't be in the past.

   **Route**

   ```csv
   stop,date
   Ford,2040-06-04
   Mill,2040-06-04
   Ridge,2040-06-04
   ```

   **Readers**

   ```csv
   reader,stop,alternate,phone
   Ann,Ford,,555-0101
   Bo,Mill,Ridge,555-0102
   Cy,Ridge,,555-0103
   ```

   **Reservations**

   ```csv
   reader,title,author,reserved
   Bo,Emma,Jane Austen,2026-11-02
   Cy,Emma,Jane Austen,2026-12-07
   ```

   **Due back**

   ```csv
   barcode,title,reader,due
   B1,Emma,Ann,2040-06-04
   ```

3. Go to **Today**, and press **Start the next run**. The van is at Ford, where Ann has Emma to return.

4. Press **Take back**. The slip says "Put it in the Mill crate for Bo, waiting since Nov 2", and lists
   Cy as still in line. Press **Done, it's there**.

5. The road to Mill has washed out. Pick **Mill** in the picture of the road, and press **Road
   closed…**. The page gives Bo's phone number, and says "Ridge crate" and "Alternate stop, today".

6. Press **Miss this stop**. Emma is listed as a book to move, from the Mill crate to the Ridge crate.
   Press **Moved**, and it's ready to hand over to Bo at Ridge.

## What's proved

The claims are in [site/src/rules](site/src/rules), and those about the whole page are in
[site/src/app.stet](site/src/app.stet).

- **One place.** A copy has a single place, and its crate or its reader exists. Returning, lending,
  handing over or moving one copy moves no other. None appears or disappears unless it's added or
  struck off.
- **Promises.** A copy that's set aside is the right book, is on the van, and is for one reservation.
  It can't be lent to anyone else. None is set aside for a reader who's away, and nobody else waits
  for a book while the van has a spare copy.
- **The line.** Once its reader, book and date have been read, a reservation is refused only if that
  reader is already in line for the book or has it out, or if it's from a sheet and is over. It keeps
  its reader, book and date until it's canceled or handed over, or a loan to its reader is entered as
  that book or corrected to it. It loses its copy only if that's struck off or corrected to another
  book, or its reader goes away. Each book's waiting list leaves out just the readers who have a copy
  or are away, and is in order of date, and then of entry.
- **Endings.** Entering a loan ends its reader's reservation for that book and no other, and any copy
  passes on as after a cancellation. No change gives a reader two places in one line, or leaves them
  newly both in line for a book and holding a copy. Each reservation that ends is remembered for good,
  under its reader's name and each earlier one that's on record. Renaming a reader puts the old name
  on record, carries their earlier names and ended reservations to the new one, and loses nobody
  else's.
- **Returns.** Any copy that's out can be taken back. It goes in the crate of the longest-waiting
  reader ahead, and is never kept for another day while someone ahead is waiting. A new copy, or one
  freed by a cancellation, is set aside for the very reader that a return would be.
- **Loans.** A copy that's set aside can be handed over, and a spare can be lent to any reader who
  isn't away or in line for its title. It ends up with that reader, due two weeks from the day of the
  run. Each return, handover and loan goes in the day's record, and a refused one changes nothing.
- **Corrections.** Correcting a copy changes no other, moves none, and keeps each loan's reader and due
  date. Its entries in the day's record get the new title and author, and are otherwise as they were.
  A copy on the van is set aside as a return would be, and only a reader that it was kept for loses a
  copy. If it's out, its reader's reservation for the corrected book ends, and no other. A correction
  is refused if the copy has gone or isn't the book that the form was opened on, and otherwise only
  for a blank. A refused one changes nothing, and nor does saving what's there.
- **Away and back.** A reader can be marked away with no date, or with one after the run's day. Going
  away and coming back move no copy, change no reservation's date or order, and take no copy from
  anyone else. Whoever gains one goes before all who are left waiting, by the rule for a return.
  Starting a run brings back just those whose date has come. Editing a reader, loading a sheet or
  changing the route marks nobody away or back.
- **No-shows.** Driving on counts against just the stop's own readers who have a copy set aside,
  weren't counted already that day, and have no handover or loan in the day's record. The first is a
  last chance, and the second marks them away until further notice. Nothing else counts against a
  reader. A miss is remembered all day, and leaving that stop then counts and clears nothing. A
  no-show is cleared by a handover, a loan at the counter or having no copy, and by nothing else.
- **Missed stops.** Missing a stop, putting it back or editing the route leaves every reservation and
  every copy as it was. A missed stop's readers are met at their alternate if that's sooner than
  two weeks, and otherwise at their own stop in two weeks. Nobody who was expected there waits
  longer than that, and nobody who was to be met elsewhere is sent to a different stop. Calling off
  a run misses every stop that's still ahead, and changes no other.
- **Readers to phone.** Missing any stop that's ahead can be previewed. When a stop is missed, alone
  or with the rest of the run, the list behind its card has every book that was to go out or come
  back there.
- **Lists.** A stop's handover list has a row for each book to go out or come back there, with the
  right barcode, title and reader, and asks for no other. What's in each crate and what needs moving
  are proved too. So is who's listed as away for a stop or a title, and who's a no-show to phone.
- **The route.** The van is at the first stop in driving order that's still ahead. The next run can
  start only when none is, and its day is the earliest on which a stop is due. Removing a stop
  keeps its entries in the day's record, and no other stop inherits them.
- **Loading.** A sheet alters no stop, reader or copy that's already there. Each reservation keeps its
  place and any copy, unless the sheet has a new loan of that book to that reader, and the preview
  finds just those that end. No sheet adds a reservation with the same name, title, author and date as
  one that's over. No two readers are given the same name, and nor are two stops.
- **Backups.** A file that can be read as this page's records is accepted unless it has a visit in the
  past, two readers or stops with one name, or a reader with two places in one line.
- **Questions.** The page cancels a reservation, strikes off a copy or calls off a run only after the
  driver has said yes to a question. This rests on Stet's experimental model of a page.

### Where the proofs stop

- The proofs say nothing of a call that panics.
- They cover one change at a time, and so not Undo, Redo, starting afresh or restoring a backup, which
  replace all the records at once.
- They start once a form or a sheet has been read.
- They take a reservation and a copy to be of one book if they were saved with the same title and
  author. So a correction can part a copy from readers who reserved it under the mistake.
- Records that are read from the browser or a backup are checked each time, and are refused unless
  every place and reader exists and **Promises** holds. Only a backup gets the further checks
  under **Backups**, so editing the browser's storage by hand could get around those.

## What's only tested

- **The screens.** Tests read back what the page draws, and check that each button calls the right
  rule for the right book and reader. That covers the numbers in line, the day's figures, the order of
  a handover list, a missed stop's card, the question on leaving and the end-of-run card. One test
  follows the first run above.
- **Forms.** Tests check that editing a reader, or editing or dragging a stop, saves what was entered.
  They check a correction's notes, the author that a picked title brings, its refusal of blanks, and
  that saving what's there isn't a step of Undo.
- **Whole days and fortnights.** Randomly drawn steps are compared with a plain model of the rules.
  When several copies of a title pass on at once, who gets one is proved, but which copy each gets is
  only tested. So is that a handover or a loan excuses a reader who's renamed later that day.
- **Reading sheets and names.** Splitting a sheet into rows and cells is only tested, and so is which
  reader or book is meant by another spelling or a blank author. Drawn sheets are compared with their
  rows entered one by one, and check the preview's notes, ditto marks and stray quotes. They also check
  that a row with no author is over whoever the author was, and that no other row is wrongly called
  over.
- **Scanning.** Drawn days of presses, stray keys and scans check the saved records after each scan. A
  stack has to end up as it would with "Done, it's there" pressed between its books. On the other
  screens, a scan is tried with the focus on each kind of control.
- **Saving.** Tests cover Undo, Redo, backups, asking before the records are replaced, and records
  that are unreadable or from an earlier page. They run two tabs at once, even with a form open or a
  change unheard. Drawn days on a full device check that its warning shows just when it should.
- **Opening offline.** [test/offline.mjs](test/offline.mjs) opens the built site once, and restarts
  Chromium with the server stalled and then gone. It opens every screen and takes back a book.
- **Size and fit.** Tests drive a van with 36 stops, 400 readers, 400 reservations and 3,000 copies,
  even with every reader away. Others check that the screens and their buttons fit a phone, that **Mark
  away…** takes no line of its own on a row, and that the warning of unsaved changes covers no button.
  A slip's book, destination and reader are checked to be in sight down to 320 pixels wide or 340 high.

## Known limits

- **The order of sheets matters.** If Due back is loaded first, a reservation that one of its loans
  filled isn't remembered as over, and can load again once the book is back. Load Reservations before
  Due back.
- **Loading a sheet empties its box,** skipped rows included, and Undo doesn't refill it. Keep the
  spreadsheet, mend what was skipped, and paste it again.
- **An old Due back sheet lends a struck-off copy again.** Delete that copy's row from the sheet.
- **Two swapped barcodes can let a newer reservation jump the line,** since they're corrected one at a
  time. Give the first copy a made-up title, correct the second, and then correct the first.
- **Correcting a copy strands anyone who reserved it under the mistake,** with no warning if the copy
  is out. Cancel each such reservation, and add it again with its old date.
- **A reader who was handed the wrong book isn't put back in line** when that copy is corrected. Use
  **Add a reservation** with their old date.
- **A slow scan can save the Away form** with a date that nobody chose. Close the form before
  scanning, or press **Undo**.
- **A scanner that ends with two Enters** closes each slip unread, and can save a correction with a
  barcode in its title. Set the scanner to send one Enter.
- **A reader can be a no-show for a book that they didn't know was coming,** such as one that came
  back that morning. Phone them when a slip names them.
- **Putting a missed stop back doesn't say whom to phone again.** Note the readers on its card first.
- **A make-up visit moves a stop's day for good,** since its next visit is two weeks after that one.
  Edit its date on Route afterward.
- **Route shows no year,** so a mistyped one is easy to miss. Open the stop's form to check its date.
- **Two tabs can lose a change.** Striking off a copy also drops a loan that another tab has made of it
  since the question opened. And the browser has no lock, so one of two saves within a few milliseconds
  may be lost. Work in one tab.

## The screens

- **Today** has each stop's handover list, and a field to scan or search for any other book to return
  or lend. **Library**, at the end of the road, has the day's figures and the no-shows to phone.
- **Crates** draws what's in the van, and lists any books that have to be moved.
- **Records** and **Route** edit the reservations, books, readers and stops.
- **Load** takes sheets, pasted from a spreadsheet or as CSV files, and makes and restores backups.
- **Mark away…** is on a reader's row on Today, and under Readers in Records.
- **Correct…** is on each copy's card, which opens from a title under Books in Records, or from a book
  that's on the van on Today or in Crates.

## The rules

These always hold.

1. Every copy is in exactly one place: a crate, the shelves or with a reader.
2. A returned book goes to the longest-waiting reader still ahead on today's route.
3. Missing a stop never costs anyone their place in line, and never counts against a reader.
4. No copy is set aside for a reader who's away, and nobody else waits while the van has a spare.
5. Going away and coming back never change a reservation's date or order, or take a copy from anyone
   else.
6. No change leaves a reader newly both in line for a book and holding a copy of it.
7. Correcting a copy never moves it, or changes who has it out or when it's due. A refused correction
   changes nothing.
8. A change that couldn't be saved never looks saved.
9. Each row of a sheet is loaded or named in the preview, or else the sheet is refused.
10. Correcting a book or renaming a reader never lets a sheet that was already loaded bring back a
    reservation that has ended.

The rest are choices that were made where [the brief](SPEC.md) is silent.

### Returns and loans

- A reader at the current stop counts as ahead. Ties go to the reservation that was entered first.
- If nobody ahead wants a return, it's kept for the longest-waiting reader on a later day. It's
  shelved only if nobody is waiting. A new copy, or one freed by a cancellation, goes the same way.
- A slip opens with the book, its destination and its reader in sight, and long lists scroll under its
  button. If the reader will be met at their alternate, it says so, and gives any phone number.
- A copy that's set aside stays its reader's until it's collected, struck off or corrected to another
  book, the reservation ends or they go away. If it's struck off or corrected, they keep their place,
  and get a spare or wait. Nobody else gives up theirs.
- A book stays in its old crate until the driver says that she has moved it.
- Readers need distinct names. They can't reserve a title that they have out, and a spare is refused
  to a reader who has another copy of it set aside.
- Entering a loan, by sheet or form, ends that reader's reservation for the book, whatever its date. A
  sheet's preview names each one that will end, but **Add a book** ends it without saying so. Any copy
  that was set aside passes on as after a cancellation, and the day's figures don't count the loan.
- Loans last two weeks. A stop asks for each book that would be overdue by its next visit.
- The day changes when the driver starts the next run, and not with the clock. A run in the calendar's
  last two weeks, in the year 9999, can't lend a book or leave a stop.

### Missed stops

- An alternate is used only when a reader's own stop was missed, and only if the van gets there
  before it's back at their own. It may be on another day.
- A missed reader with no alternate ahead is passed over for that day's returns, as rule 2 demands.
- A missed stop names every reader with a book still to come back or go out, with any phone number,
  and where and when they'll now be met. A book leaves its card once it's returned or handed over.
- A reopened stop takes its old place in the order, so the van goes back there unless it's dragged.
  Returns that went to other readers meanwhile stay theirs.

### Away and back

- A reader is away until further notice, or until a date after the run's day. Either can be changed.
- Their reservations, old or new, get no copies. Records shows "Away" in place of their number, others'
  numbers skip them, and a slip names them apart. Their own stop's card lists them, with any phone
  number and date.
- Their copies pass on as after a cancellation, oldest reservation first, and are listed to be moved.
  A copy that only away readers want is a spare.
- Lending to them is refused, though their loans are asked for, taken back and entered as anyone's are.
- They're back when the driver presses **Back**, or starts a run on or after their date. Spares of
  their titles are then set aside as returns would be on that day, among everyone who's back.
- An absence counts in none of the day's figures, and no sheet or edit of a reader starts or ends one.
  Removing a reader forgets their absence and their no-shows.

### No-shows

- Driving on from a reader's own stop, with a book still to go out to them, is a no-show.
- It counts once a day at most, even if it was cleared in between, and not if they were handed or lent
  a book earlier that day. A loan that's entered by sheet or form is neither.
- A stop that was missed or called off doesn't count that day, however it's put back on the route. Nor
  does a visit to an alternate.
- Only a handover, a loan at the counter, or having no copy set aside, as on going away, clears it.
- After one, their rows to go out say "Last chance". The second marks them away until further notice.
  Their copies pass on once the stop is behind the van and all such readers are away.
- The question on leaving names those readers and where each copy will go. One Undo takes back the
  leaving and all that came of it.
- The end-of-run card lists that day's no-shows and no earlier ones, with any phone number. Each stays
  until it's cleared, with the titles now set aside and their stop's next visit. One who goes away,
  even by hand, stays until they're back, with the titles that they gave up.

### Which book is which

- A title and its author match whatever their case, spacing, periods, and style of quotes or dashes.
  Authors also match whatever their commas and the order of their words. Any other difference makes
  another book, so neither "Tolkien" nor "JRR Tolkien" matches "J. R. R. Tolkien".
- A blank title is refused. A blank author is that of the one book with the title that's already known,
  or is given higher up the sheet, and is otherwise refused. A book is known while it has a copy or a
  reservation.
- If a sheet's row or a correction makes a new book under a known title, the preview or the form says
  so and names the known authors, and it can be loaded or saved all the same. A title that was first
  given higher up the sheet counts.
- A book that was once saved under two spellings stays two books, and new entries go to one that has
  copies. A reader's own reservation or loan counts under either when they reserve or borrow.
- To move a reservation to another spelling, or to mend a mistyped one, cancel it, and add it again
  with its date.

### Correcting a copy

- A correction changes one copy's title and author, there and in today's finished rows, and is one step
  of Undo. It changes no other copy, no reservation's title, and none of the day's figures. A finished
  row keeps its title if its copy was struck off and the barcode went to another book.
- What's typed is read as in **Add a book**, leaving this copy out of the known books. So a lone copy's
  capitals can be fixed, but not while another copy or a reservation has the old spelling.
- Picking a suggested title fills in its author if just one known book has it, and otherwise clears the
  author. Only picking does that, and not typing.
- Saving what's already there changes nothing, and isn't a step of Undo.
- The line ends up as if the copy had been struck off and entered again, and the form first names each
  reservation that will change. So a copy on the van is set aside as a new one would be, and is listed
  to be moved if need be. One that's out ends its reader's reservation for the corrected book.

### Sheets

- Loading only adds, except that a loan ends its reader's reservation. Rows that are invalid or already
  known are listed and skipped. A struck-off copy isn't known, and so may load again.
- A sheet stays in its box until the page is reloaded, or until loading empties the box of every row.
- The preview names each heading that it ignores, and any column of cells with no heading, and the rows
  load without them. A sheet is refused if a heading that's used appears twice, whatever its case.
- A sheet is refused if any cell is just a quote mark, such as a ditto, and the first such line is
  named. That covers single, double and curled marks, and one that a spreadsheet has saved as `""""`. A
  quoted cell that starts with a separator or a line break looks like a ditto, and is refused too.
- Any other quoted cell loads, and the preview names each row that runs over several lines, with its
  first and last. That note is the only sign of a ditto that comes after a quote that was left open,
  which closes that cell and makes any rows between them part of it.

### Reservations that have ended

- No sheet brings back a reservation that has ended in any way, even if the copy that filled it has
  since been corrected. A row with its reader, book and date is skipped as over. So is a row with no
  author that has its reader, title and date, whoever the author was.
- A row with another date is a new reservation, and **Add a reservation** takes even the old date.
- That memory goes by the reader's name. It covers every name that they've had, before or since it
  ended, and outlasts removing them and adding them again. Whoever has a name counts what ended under
  it as their own.
- A renamed reader's old name loads as another reader. If their reservation hasn't ended yet, its old
  row then loads as that other reader's.
- Backups carry the memory, and Undo takes it back with the change. It has no ending or renaming from
  before the page began to keep those, and it's never trimmed: each entry takes about 120 bytes of the
  browser's 5 MB for each name.

### Scanning

Outside a text field, a scan presses no button on any screen, while Enter or Space alone does. A closed
drop-down list isn't a text field, so it ignores letters, and takes the arrow keys.

On Today, with no question open, scanning a book that's out takes it back, as one step of Undo. A scan
changes no other record, within the limits of the last two points below.

- A scan does what it does in the field, wherever the focus is, so a stack can be scanned one book
  after another. Pressing a button doesn't put the focus in the field, since that would raise a phone's
  keyboard. A dialog that closes only hands the focus back.
- While a question is open, a scan is ignored, and doesn't answer it.
- A scan while a slip is showing counts as "Done, it's there", and then as a scan in the field,
  which gets the focus. Scanning the slip's own book changes nothing, and Enter alone closes it.
- A scan over a book's card closes it without lending or handing over, and then acts as in the
  field. Scanning the card's own book changes nothing, unless that book is out.
- In a card's Reader field, text is a scan only if it's a known barcode and names no reader. So a
  barcode that's also a reader's name lends them the book. A refused name stays in the field, and a
  scan after it counts.
- A barcode may be keyed at any speed. Stray keys or half-typed text before it are passed over if
  it's a known one, and comes after a second's pause at a scanner's speed, which is 80 ms a key or
  less. Otherwise they're read as part of it. Outside a field, a click, Tab or Escape drops them.

On other screens, a scan outside a text field changes no record, and the page says to go to Today
unless a dialog is open. Scanning another book over a slip there only closes the slip.

In any other text or date field, a scanner is just a keyboard, with two exceptions.

- Enter doesn't save a correction if the keys before it end in a known barcode, at any speed. They stay
  in the field, and the form says so. **Save**, or Enter again, saves it.
- Enter doesn't save the Away form after a known barcode at a scanner's speed. A slow scan can save it.

### Saving

- **Undo** takes back the last 50 changes, until the page is reloaded or another tab makes one.
- Saving a stop, a reader, an absence or a correction, or canceling a reservation, is refused with a
  message if another tab has changed that since the form or question opened. For a correction, that
  means striking the copy off, or leaving it with another title or author.
- Leaving a stop or calling off a run is refused if another tab has changed the day. Leaving is also
  refused if it has changed who'll be marked away, or where their copies will go.
- While any change is unsaved, as on a full device, every screen's top bar and every slip say so. The
  warning can't be dismissed, and its **Download backup** has those changes. A reload loses them.
- Work can go on meanwhile. Each change tries again to save them all, and the warning goes when one
  succeeds, or when Undo has left nothing to save. But once another tab has saved, this one can't, since
  that would erase the other's work, and its warning stays until it's reloaded.
- While the saved records can't be read, every screen shows the sample under a warning, which offers
  the damaged text as a download. Every change is refused with a message, except restoring a backup,
  starting empty or choosing the sample. Undo can't take those back then, and their question says so.

## The code

`site/src/rules` has no vars or views, `site/src/state.stet` saves each change, and `site/src/views`
draws. Among the rules, `endings.stet` remembers the reservations that are over, `scans.stet` tells a
scan from typing, `splitting.stet` reads a sheet for `sheets.stet` to load, and `previews.stet` says
what a change would do. The page tests share the steps in `views/driver.tests`.

Check it with `stet prove --thorough` and `stet test --thorough --scripts`, which needs node and
Chromium. `stet release` writes the site to `site/dist`. Serve that at the top of a site, with
`index.html` for unknown paths.

It uses Stet's look, icons, dialogs, toasts, tabs, combobox, data table, sortable list, undo history
and file button. It leaves the upload queue, since files are only read on the device, and the
combobox's `SearchableSelect`, since a typed name goes through the same matching as one in a sheet.
It reads a scanner's keys at the window, since the shortcuts widget only matches keys from a list.
