// Was that Enter the end of a scan? A field can't know, so each guesses in the way whose mistakes
// cost it least. Every such guess is in this file.
import unicode
import ./bookmobile { Bookmobile }
import ./entry { read_barcode }
import ./keying { Keying }
import ./line { Barcode }
import ./spelling { is_same_name }

// All the keys before an Enter. `burst` has the last of them, if those were a known barcode at a
// scanner's speed, which is the surest sign of a scan.
pub type Entered { keys: Text = "", burst: Text? = none }

pub fn Entered.new() -> Entered { Entered {} }

// Enter came `gap` after the last key.
pub fn Entered.after(keying: Keying, gap: Duration, van: Bookmobile) -> Entered {
  if keying.burst(gap) is some(burst) and van.copies.has(read_barcode(burst)) {
    return Entered { keys: keying.text, burst }
  }

  Entered { keys: keying.text }
}

// Outside a field, keys have no other use, so any are a scan. A burst leaves out stray ones.
pub fn Entered.scan_outside_fields(self) -> Barcode? {
  barcode = read_barcode(@burst else @keys)
  if barcode.is_empty() { none } else { barcode }
}

// Today's field is for barcodes, so its whole text is one, unless a burst came among other text.
pub fn Entered.scan_in_counter(self, typed: Str) -> Barcode {
  read_barcode(@burst_in(typed) else typed)
}

// A card's Reader field is for names, so a name always wins, even if it's a barcode too. Otherwise
// a known barcode counts at any speed, whether it's the whole text or comes after a name that was
// `refused` and is still there. Returns the part of `typed` that was scanned.
pub fn Entered.scan_in_reader(self, typed: Str, refused: Str, van: Bookmobile) -> Text? {
  if names_reader(van, typed) { return none }
  if @burst_in(typed) is some(burst) and is_only_a_barcode(van, burst) { return burst }
  if is_only_a_barcode(van, typed) { return typed }
  added = try typed.strip_prefix(refused)
  if is_only_a_barcode(van, added) { added } else { none }
}

// The Away form's date is all digits, and its year may well be a barcode. So only a burst counts,
// and a slow scan saves the form.
pub fn Entered.is_scan_in_date(self) -> Bool { @burst is not none }

// A scan would spoil a correction's title, and a wrong guess only costs a second Enter. So any keys
// that end in a known barcode count, however slow they were, or soon after typing.
pub fn Entered.is_scan_in_correction(self, van: Bookmobile) -> Bool {
  keys = read_barcode(@keys)
  van.copies.any((barcode, _) => keys.ends_with(barcode))
}

fn Entered.burst_in(self, typed: Str) -> Text? {
  keys = try @burst
  if typed.contains(keys) { keys } else { none }
}

fn is_only_a_barcode(van: Bookmobile, text: Str) -> Bool {
  van.copies.has(read_barcode(text)) and not names_reader(van, text)
}

fn names_reader(van: Bookmobile, text: Str) -> Bool {
  van.route.readers.any((_, reader) => is_same_name(reader.name, unicode.trim(text)))
}
