import ./model { World, page_day }
import ./samples { day }

test "a backup reads back whole, unless it has a trip from after today" (world: World) {
  book = world.notebook()
  text = json.encode(book)
  expect read_backup(text, day(page_day + 1)) == book
  if book.trips.any((_, trip) => trip.day == day(page_day + 1)) {
    expect read_backup(text, day(page_day)) fails :from_the_future(_)
  } else {
    expect read_backup(text, day(page_day)) == book
  }
}
