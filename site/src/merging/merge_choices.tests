import test_tabs { BrowserTab, css, role }
import ../driving { open_needing_15_9, orders, store_book, stored_book }
import ../records { Reading }
import ../samples { ash, birch, day, main_route, named, named_trip, notebook_of, on }
import ./swapping { additions, base_trip, base_with, offer, offer_text, upsets }

with test_tabs

test "our route gains their stops in place, and our obstacle their lane" {
  (elm, dock, cedar) = (3, 4, 5)
  tab = open_needing_15_9(
    notebook_of(
      [named(ash, "Ash"), named(birch, "Birch"), named(elm, "Elm")],
      routes: [main_route([ash, elm, birch])],
      trips: [base_trip()],
    )
  )

  offer(
    tab,
    notebook_of(
      [
        named(ash, "Ash Street"),
        Obstacle { ..named(birch, "Birch"), lanes: 2 },
        named(dock, "Dock"),
        Obstacle { ..named(cedar, "Cedar"), structure: :wire },
      ],
      routes: [main_route([dock, ash, cedar, birch])],
      trips: [base_trip(), named_trip("Wide", "2027-02-20", 198, [(birch, 2, :pass)])],
    ),
  )

  expect tab.texts(css(".pair small")) == ["Bridge, 1 lane", "Wire, 1 lane"]
  expect (tab.value("Their Dock"), tab.value("Their Cedar")) == ("", "")
  expect additions(tab) == [
    "1 new trip", "Wide, Feb 20, 2027", "2 new obstacles", "Dock", "Cedar",
    "2 new stops on our routes", "Main gains Dock", "Main gains Cedar",
    "1 new lane at our obstacles", "Birch gains lane 2",
  ]

  tab.click("Merge")
  expect orders(tab)
    == ["Survey first", "Take lane 1", "Survey first", "Survey first", "Take lane 2"]
  expect tab.texts(css(".stop h3")) == ["Dock", "Ash", "Cedar", "Elm", "Birch"]
}

fn with_base_as(version: Trip) -> Notebook {
  var book = base_with([])
  book.save_trip(version, seen: base_trip())
  book
}

fn touched_birch() -> Notebook {
  with_base_as(named_trip("Base", "2027-01-10", 192, [(ash, 1, :pass), (birch, 1, :strike)]))
}

// What each version has that the other lacks.
fn versions(tab: BrowserTab) -> (List<Text>, List<Text>) {
  (tab.texts(css("[data-side=ours] li")), tab.texts(css("[data-side=theirs] li")))
}

// The choices that have the warning.
fn warned(tab: BrowserTab) -> List<Text> { tab.texts(css("[data-side]:has(.conflict) label")) }

test "a trip that differs needs a choice, and the one that drops a strike warns" {
  tab = open_needing_15_9(base_with([]))
  offer(tab, touched_birch())
  expect tab.texts(css(".dispute legend")) == ["Base, Jan 10, 2027"]
  expect versions(tab)
    == ([`Cleared at 16' 0" in lane 1 of Birch`], [`Touched at 16' 0" in lane 1 of Birch`])
  expect warned(tab) == ["Keep ours"]
  expect tab.has_text(css(".dispute .conflict"), "a lane may look clearer than it is")
  expect tab.is_disabled("Merge") and tab.is_visible("1 trip to settle first")
  expect not tab.is_checked("Keep ours") and not tab.is_checked("Take theirs")

  choice = each("Take theirs", "Keep ours")
  tab.click(choice)
  tab.click("Merge")
  expect stored_book(tab).trips.size == 1
  if choice == "Take theirs" {
    expect orders(tab) == ["Take lane 1", "Survey first"]
    expect tab.texts(css(".bounds"))[1] == `at most 16' 0"`
  } else {
    expect orders(tab) == ["Take lane 1", "Take lane 1"]
  }

  offer(tab, touched_birch())
  expect tab.is_visible("Nothing new") == (choice == "Take theirs")
  expect tab.is_visible("1 trip to settle first") == (choice == "Keep ours")
}

test "every kind of difference is shown, and what's upset follows the choice" {
  tab = open_needing_15_9(base_with([named_trip("Early", "2027-01-05", 190, [(ash, 1, :pass)])]))
  low = Reading { obstacle: ObstacleId(birch), lane: 1, kind: :measurement, height: 47_200 }
  offer(tab, with_base_as(Trip {
    ..base_trip(),
    title: "First run",
    day: day(on("2027-01-11")),
    remarks: "Windy",
    pole: none,
    readings: [low],
    repaved: [ObstacleId(ash)],
  }))

  expect versions(tab)
    == (
      [
        "Named “Base”", "Dated Jan 10, 2027", `Pole at 16' 0"`, "No remarks",
        `Cleared at 16' 0" in lane 1 of Ash`, `Cleared at 16' 0" in lane 1 of Birch`,
      ],
      [
        "Named “First run”", "Dated Jan 11, 2027", "No pole", "Remarks: Windy",
        "Measured at 4.72 m in lane 1 of Birch", "Repaved at Ash",
      ],
    )

  expect upsets(tab) == []
  tab.click("Take theirs")
  expect upsets(tab) == ["Repaving cancels our pass at Ash"]
  expect tab.texts(css("dialog footer small")) == ["1 warning at the top"]
  tab.click("Keep ours")
  expect upsets(tab) == []
}

test "a choice isn't carried over to a trip that another tab has changed since" {
  tab = open_needing_15_9(base_with([]))
  offer(tab, touched_birch())
  tab.click("Take theirs")
  ours =
    with_base_as(named_trip("Base", "2027-01-10", 192, [(ash, 1, :strike), (birch, 1, :strike)]))
  store_book(tab, ours)
  tab.click("Merge")
  expect stored_book(tab) == ours and tab.is_disabled("Merge")
  expect warned(tab) == ["Take theirs"]
  expect versions(tab).0 == [`Touched at 16' 0" in lane 1 of Ash`]
}

test "a half-written correction outlasts a merge, but can't undo Take theirs" {
  tab = open_needing_15_9(base_with([]))
  address = "/trips/{Int(base_trip().id)}"
  tab.visit(address)
  tab.type("Remarks", "Windy")
  offer(tab, touched_birch())
  choice = each("Take theirs", "Keep ours")
  for control in [choice, "Merge"] { tab.click(control) }
  tab.visit(address)
  expect tab.value("Remarks") == "Windy"
  tab.click("Save trip")
  if choice == "Keep ours" {
    expect stored_book(tab) == with_base_as(Trip { ..base_trip(), remarks: "Windy" })
  } else {
    expect tab.has_text(role(:alert), "or by a merge") and stored_book(tab) == touched_birch()
  }
}

const their_north = "Their MILL BRIDGE (hwy 9 north)"
const their_south = "Their Mill bridge (Hwy 9 south)"
const our_north = "Pair with Mill bridge (Hwy 9 north)"

fn our_mill() -> Notebook {
  notebook_of([named(1, "Mill bridge", place: "Hwy 9 north")], routes: [main_route([1])], trips: [
    named_trip("Ours", "2027-01-10", 192, [(1, 1, :pass)]),
  ])
}

fn their_mills() -> Notebook {
  notebook_of(
    [
      named(11, "MILL BRIDGE", place: "hwy 9 north"),
      named(12, "Mill bridge", place: "Hwy 9 south"),
    ],
    routes: [main_route([11, 12], id: 2)],
    trips: [named_trip("Theirs", "2027-02-20", 188, [(11, 1, :strike)])],
  )
}

// How many obstacles and trips there are, and the routes' names.
fn contents(tab: BrowserTab) -> (Int, Int, List<Text>) {
  book = stored_book(tab)
  (book.obstacles.size, book.trips.size, book.routes.map((_, route) => route.name))
}

test "notebooks that were begun apart start with their namesakes paired, and we can part them" {
  tab = open_needing_15_9(our_mill())
  offer(tab, their_mills())
  expect (tab.value(their_north), tab.value(their_south)) == ("1", "")
  expect upsets(tab) == ["New conflict in lane 1 of Mill bridge (Hwy 9 north)"]
  expect additions(tab)[2..]
    == ["1 new obstacle", "Mill bridge (Hwy 9 south)", "1 new route", "Main (merged)"]

  is_parted = each(false, true)
  if is_parted {
    tab.type(their_north, "Add as new")
    expect upsets(tab) == [] and additions(tab)[2] == "2 new obstacles"
  }

  tab.click("Merge")
  expect contents(tab) == (if is_parted { 3 } else { 2 }, 2, ["Main", "Main (merged)"])
  expect orders(tab) == [if is_parted { "Take lane 1" } else { "Go around" }]
}

test "one of ours is on offer only while it has no partner" {
  tab = open_needing_15_9(our_mill())
  offer(tab, their_mills())
  expect tab.texts(css(`[aria-label="` + their_south + `"] option:disabled`)) == [our_north]
  tab.type(their_north, "Add as new")
  tab.type(their_south, our_north)
  expect tab.texts(css(`[aria-label="` + their_north + `"] option:disabled`)) == [our_north]
  tab.click("Merge")
  expect stored_book(tab).obstacles.map((_, it) => (Int(it.id), it.aliases))
    == [(1, [ObstacleId(12)]), (11, [])]
}

fn backup_of(tab: BrowserTab) -> List<u8> {
  tab.visit("/settings")
  tab.click("Download a backup")
  (tab.downloads().last() else panic("there's no download")).body
}

// We pair their bridge with ours, and then rename it.
fn after_pairing() -> BrowserTab {
  tab = open_needing_15_9(our_mill())
  offer(tab, their_mills())
  tab.click("Merge")
  tab.visit("/obstacles/1")
  tab.click("Edit")
  tab.type("Name", "Old mill")
  tab.click("Save obstacle")
  tab
}

test "a pair outlasts a new name, and travels in our backups" {
  (us, them) = (after_pairing(), open_needing_15_9(their_mills(), browser: "theirs"))
  offer(us, their_mills())
  expect us.is_visible("Nothing new")

  offer_text(them, backup_of(us))
  expect them.count(css(".pair, .dispute")) == 0
  expect additions(them) == ["1 new trip", "Ours, Jan 10, 2027", "1 new route", "Main (merged)"]
  them.click("Merge")
  expect contents(them) == (2, 2, ["Main", "Main (merged)"])

  offer_text(us, backup_of(them))
  expect us.is_visible("Nothing new") and not us.is_visible(role(:button, "Merge"))
}

test "a driver who kept our pair apart is refused, as we are, until the spare one is deleted" {
  (us, third) = (after_pairing(), open_needing_15_9(our_mill(), browser: "third"))
  offer(third, their_mills())
  third.type(their_north, "Add as new")
  third.click("Merge")
  for (tab, other, holder) in [(third, us, "this notebook"), (us, third, "the backup")] {
    before = stored_book(tab)
    offer_text(tab, backup_of(other))
    expect tab.has_text(
      css(".toast"),
      "“Old mill” is shared with both “Mill bridge” and “MILL BRIDGE” in {holder}.",
    )
    expect tab.count(css("dialog")) == 0 and stored_book(tab) == before
  }

  third.visit("/obstacles/11")
  for control in ["Delete obstacle", "Delete"] { third.click(control) }
  offer_text(third, backup_of(us))
  expect versions(third).0 == ["Nothing that the other version lacks"]
  for control in ["Take theirs", "Merge"] { third.click(control) }
  expect orders(third) == ["Go around"]
}

test "the preview fits a phone, with its buttons in reach" {
  set_time_limit(120s)
  long = "Unbroken".repeat(12)
  var (ours, theirs) = (base_with([]), touched_birch())
  for id in 10..16 {
    ours.save_obstacle(named(id, "{long}{id}", place: long))
    theirs.save_obstacle(named(id + 10, "{long}{id}", place: long))
  }

  theirs.save_trip(named_trip(long, "2027-02-20", 188, [(ash, 1, :strike)]))
  tab = open_needing_15_9(ours)
  tab.resize(360, 740)
  offer(tab, theirs)
  expect not tab.overflows_horizontally(css("dialog"))
  for target in [css("dialog"), css("dialog footer .primary")] {
    box = tab.bounding_box(target)
    expect box.x >= 0.0
      and box.x + box.width <= 360.0
      and box.y >= 0.0
      and box.y + box.height <= 740.0
  }
}
