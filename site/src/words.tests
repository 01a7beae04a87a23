import ./samples { day }

test "an age is worded rightly on each side of a change of unit" {
  expect [-1, 0, 1, 2, 59, 60, 61, 729, 730].map(days => age(day(0), day(days))) == [
    "in the future", "today", "yesterday", "2 days ago", "59 days ago", "1 month ago",
    "2 months ago", "23 months ago", "2 years ago",
  ]
}
