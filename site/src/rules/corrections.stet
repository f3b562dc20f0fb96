// Putting right a copy that was entered as the wrong book.
part of bookmobile

// The copy stays where it is, and the line ends up as if it had been struck off and entered again.
pub fn Bookmobile.correct_copy(edit self, barcode: Str, book: Book) {
  item = copy (@copies.get(barcode) else fail Refusal.unknown_copy)
  if item.book == book { return }
  if item.place is :with_reader(loan) {
    if @reservation_of(loan.reader, book) is some(ticket) { @leave_line(ticket) }
    @copies[barcode].book = book
    return
  }

  next = next_in_line(@line, @route, @away, book)
  if @ticket_for(barcode) is some(ticket) {
    spare = @spare_copy(item.book)
    @line[ticket].set_aside = spare
  }

  @copies[barcode].book = book
  if next is some(ticket) { @line[ticket].set_aside = barcode }
  @last_chance.retain(reader => has_copy_ready(@line, reader))
}
