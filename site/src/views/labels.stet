// The names and colors that every screen uses for stops, readers, books and places.
import icons { Icon }
import locale
import time { Date }
import ../rules/bookmobile { Place }
import ../rules/line { Book }
import ../rules/route { Reader, ReaderId, Route, StopId }
import ../state

const hues = [30, 245, 85, 190, 325, 140, 55, 285, 0, 215, 110]

pub fn hue(stop: StopId) -> Int { hues[(Int(stop) - 1).floor_mod(hues.size)] }

pub fn short_date(day: Date) -> Text { locale.date(day, :month_and_day) }

pub fn long_date(day: Date) -> Text { "{locale.weekday_name(day.weekday())}, {short_date(day)}" }

pub fn next_visit_day(route: Route, stop: StopId) -> Text {
  if route.is_stop_ahead(stop) { "today" } else { short_date(route.stops[stop].next_visit) }
}

pub fn any_of(books: [Book]) -> Text {
  books.map(book => "{book.title} by {book.author}").join(" or ")
}

pub fn stop_name(stop: StopId) -> Text { state.route.stops[stop].name }

pub fn reader_name(reader: ReaderId) -> Text { state.route.readers[reader].name }

pub fn place_name(place: Place) -> Text {
  match place {
    :shelves => "Shelves"
    :crate(stop) => "{stop_name(stop)} crate"
    :with_reader(loan) => "With {reader_name(loan.reader)}"
  }
}

pub view PlaceTag(place: Place) {
  match place {
    :shelves => <span class="tag unpainted"><Icon name={icons.library}/>{place_name(place)}</span>
    :crate(stop) => <span class="tag painted" style.--hue="{hue(stop)}">
      <Icon name={icons.archive}/>{place_name(place)}
    </span>
    :with_reader(_) => <span class="tag unpainted">
      <Icon name={icons.user}/>{place_name(place)}
    </span>
  }
}

pub view StopTag(stop: StopId) {
  <span class="tag painted" style.--hue="{hue(stop)}">
    <Icon name={icons.map_pin}/>{stop_name(stop)}
  </span>
}

// Returns a number that's always the same for a title, from which its cover is drawn.
pub fn cover_seed(book: Book) -> Int { book.title.bytes.sum(byte => Int(byte) * 31) }

// A small cover and the title, with `children` as the line under it.
pub view BookLine(book: Book, children: view()) {
  <div class="book">
    <span class="cover painted" style.--hue="{cover_seed(book) % 360}"></span>
    <div><cite>{book.title}</cite><small>children()</small></div>
  </div>
}

// A reader's name and any phone number, with `children` as the lines under them.
pub view Contact(reader: Reader, children: view()) {
  <div class="contact">
    <span>
      <b>{reader.name}</b>
      if not reader.phone.is_empty() { " · " <span class="phone">{reader.phone}</span> }
    </span>
    children()
  </div>
}
