// Why a change wasn't made. Each reason prints as a sentence for the driver.
pub type Refusal =
  | unknown_stop
  | unknown_reader
  | stop_not_ahead
  | stop_not_behind
  | stop_in_use
  | reader_in_use
  | visit_in_the_past
  | beyond_the_calendar
  | run_unfinished
  | unknown_copy
  | unknown_reservation
  | barcode_taken
  | already_reserved
  | already_borrowed
  | reservation_over
  | not_on_loan
  | on_loan
  | no_copy_ready
  | set_aside
  | reader_away
  | away_too_briefly
  | blank(field: Text)
  | no_stop_named(Text)
  | no_reader_named(Text)
  | name_taken(Text)
  | several_authors(title: Text)
  | needs_author(title: Text)
  | alternate_is_home
  | reserved_in_the_future
  | not_a_date(Text)
  | changed_elsewhere
  | struck_off
  | records_unreadable

pub Refusal is Shown {
  fn text(self) -> Text {
    match self {
      :unknown_stop => "That stop isn't on the route."
      :unknown_reader => "That reader isn't on the list."
      :stop_not_ahead => "That stop isn't ahead on today's route."
      :stop_not_behind => "That stop hasn't been visited or missed today."
      :stop_in_use => "That stop still has readers, or books in its crate."
      :reader_in_use => "That reader still has a book out, or a reservation."
      :visit_in_the_past => "The next visit can't be earlier than the run that you're on."
      :beyond_the_calendar => "That date is too far in the future."
      :run_unfinished => "There are still stops ahead on today's route."
      :unknown_copy => "No book has that barcode."
      :unknown_reservation => "That reservation has already been filled or canceled."
      :barcode_taken => "Another book already has that barcode."
      :already_reserved => "That reader is already in line for this title."
      :already_borrowed => "That reader already has this title out."
      :reservation_over => "That reservation is over. To bring it back, use Add a reservation."
      :not_on_loan => "That book is already on the van."
      :on_loan => "That book is out with a reader."
      :no_copy_ready => "No copy has been set aside for that reservation yet."
      :set_aside => "That copy is set aside for a reservation."
      :reader_away => "That reader is away. Mark them back first."
      :away_too_briefly => "The date has to be after the day of the run that you're on."
      :blank(field) => "The {field} is missing."
      :no_stop_named(name) => "There's no stop called “{name}” on the route."
      :no_reader_named(name) => "There's no reader called “{name}”."
      :name_taken(name) => "“{name}” is already on the list."
      :several_authors(title) => "Several books are called “{title}”, so give the author too."
      :needs_author(title) => "“{title}” is a new title, so give its author too."
      :alternate_is_home => "The alternate has to be a different stop."
      :reserved_in_the_future => "A reservation can't be dated in the future."
      :not_a_date(text) => "“{text}” isn't a date. Write it as 2027-03-09."
      :changed_elsewhere => "Another tab has changed this since you opened it. Open it again."
      :struck_off => "Another tab has struck this copy off since you opened it."
      :records_unreadable => "Nothing can be changed while the saved records can't be read."
    }
  }
}

// A form or a question can stay open while another tab changes what it's about.
pub fn check_unchanged<T: Equal>(now: T, when_opened: T) {
  if now != when_opened { fail Refusal.changed_elsewhere }
}
