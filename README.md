# Bridge Clearance Notebook

This page is for an escort team that runs a height pole ahead of tall loads. Drivers log what the pole
cleared or touched, and the page narrows the clearance of each bridge and wire, lane by lane. For a new
load on a familiar route, it gives a crib sheet with the lane to take at each obstacle, and a list of
places to survey again.

It has no server. The notebook is kept in the browser, and opens without a network after one visit.
A past pass is no guarantee, so still run the pole, and read the [limits](#limits).

## Your first crib sheet

Run `stet run`, and open http://127.0.0.1:8080. The first visit shows a made-up example.

1. Press **Start my own notebook**, and then **Replace**. The notebook is now empty.
2. Press **Add a route**, type `Main`, and press **Add route**.
3. Type `Ash` in **Add an obstacle**, press Enter, and press **Save obstacle**. Do the same for `Birch`.
   Each is a bridge with two lanes.
4. Open **Crib sheet**, and press **Log a trip on this route**. Type `16` as the **Pole height**.
5. At Ash, press **Cleared** for lane 1. At Birch, press **Touched** for lane 1 and **Cleared** for
   lane 2. Press **Save trip**.
6. Open **Crib sheet** again. Type `15 6` as the **Load height**, and `6` as the **Margin**.

The sheet says "Previously cleared all the way", and **Print** puts it on paper.

| Obstacle | Order       | Lane 1             | Lane 2             |
|----------|-------------|--------------------|--------------------|
| Ash      | Take lane 1 | Previously cleared | Not proven         |
| Birch    | Take lane 2 | Too low            | Previously cleared |

Now type `15 7` as the load. No pole has passed that high, so the sheet says "Survey 2 places before
you go", and asks for a pole of 16' 1".

**Obstacles** shows how each lane's bounds narrowed, and which evidence is stale. **Settings** has the
units, the age limits and backups. There, **Open a backup** replaces the notebook, and **Merge a backup**
adds another driver's to it.

To share notes in a team, everyone presses **Download a backup** and sends the file to one driver. That
driver merges the files one by one, and sends a new backup round for the others to merge. It carries the
pairs of obstacles that were entered twice, so only one driver has to make them.

## The rules

A **note** is a pass, a strike or a measurement in one lane. A load's **need** is its height plus the margin.

### Rules that always hold

The first three are from [the brief](SPEC.md).

1. A lane is previously cleared only if that same lane passed at the load's need.
2. Repaving cancels all earlier passes at that obstacle.
3. When a strike contradicts a pass, the lower figure governs, and the conflict stays visible.
4. A sheet is only for a load and margin that the driver chose, and never for a piece of a refused one.
5. A sheet goes by today's date and every saved strike, or it isn't shown.
6. With no **Trips since** date, a sheet goes by every trip. With one, an older pass never clears a
   lane. Choosing a date never changes the notebook.
7. A date never clears a lane that isn't cleared without one, takes away a recheck while leaving the
   lane cleared, or takes away a "Too low".
8. After a merge, every note and repaving from either notebook is there, with its own obstacle, lane,
   height and date, and there are no others. The one exception is a version of a trip that was chosen against.
9. A merge never takes an obstacle off a route, or reorders our stops.
10. Merging the same file again with the same choices changes nothing, and swapping backups never
    doubles a trip, an obstacle or a route.
11. A valid age limit or a route's new name is never lost without a warning.

### Judging a lane

- Lanes count from the driver's left, and each direction of travel is its own obstacle.
- A strike rules out its own height and above, and a measurement rules out anything above it. A lane
  where the need is ruled out is **too low**. Strikes never expire, so add a raised wire or a rebuilt
  bridge as a new obstacle.
- A pass or measurement at a height that's ruled out is contradicted, which is a **conflict**. It then
  shows no room even for a lower load, since a strike doesn't say how far the obstacle has dropped. A
  conflict is open until repaving has canceled all of its contradicted notes.
- Repaving covers every lane, and also cancels other trips' passes on the same day. The trip that reports
  it drove on the new surface, so its own passes stay. Report half-done work again when it's finished.
- A measurement narrows the bounds, but never clears a lane. After repaving, it's only an upper limit.
- A pass or measurement **counts** unless it's canceled or contradicted. A lane's lower bound is the
  highest that counts, and its upper bound is its lowest strike or measurement.
- A pass is **fresh** for 365 days, or 180 under a wire or a signal, unless Settings has other limits.
  One that's dated after today isn't fresh.
- A cleared lane is **sure** if the latest pass that clears it is fresh, and is from a later day than
  the strike or measurement of any open conflict. Otherwise it's marked for a recheck. The reason given
  is the conflict if there is one, and else that the pass is stale or dated in the future.
- The order is "Take lane" if a lane is sure. Otherwise it's "Recheck lane" if a lane is cleared, "Go
  around" if every lane is too low, and "Survey first" if neither.
- The obstacle list and an obstacle's page give each lane the first of these conditions that fits:
  1. It's in **Conflict** if it has an open one.
  2. It's **Repaved since** if no pass counts, and repaving canceled one.
  3. It has **No pass** if none counts.
  4. It's **Stale** if no pass that counts is fresh.
  5. It's **Partly stale** if none of the highest of those is fresh.
  6. Otherwise it's **Fresh**.
- An obstacle takes the most pressing condition of its lanes, and the list sorts by that. From the most
  pressing, they are Conflict, Repaved since, Stale, Partly stale, No pass and Fresh.

### Entering a load

- A height can be typed as `15' 6"`, `15 6` or `4.72 m`. In a notebook that's kept in meters, `5 10` is
  refused, since it could be either. Comparisons are exact, but evidence is shown rounded down, and the
  need rounded up.
- The route, load, margin and date come back as they were left, whatever the units. A refused or blank
  load or margin comes back empty, and there's no sheet until it's filled in.
- Scrolling never moves the height slider. It's left off phones and tablets, and on a laptop it ignores
  a finger or a pen.

### Trips since

This optional date is for a permit that accepts only a recent survey. It starts empty, **Clear** empties
it, and only the crib sheet uses it. It stays on its day, and doesn't move along with today.

- Only a pass or measurement from that day on shows room, and the age limits still apply.
- Every conflict stays, with all of its effects, and so does a strike or measurement that's too low for
  this load. The summary says so when it shows such an older note. Other older notes are left out.
- The summary and the printed heading say "trips since Jan 30, 2027", and "No pass on record" becomes
  "No pass since Jan 30, 2027".
- A date after today gives no sheet, even after a reload, and the page says "Choose today or an earlier day."
- A half-typed or impossible date counts as none, and the page says that it's invalid. Its text stays
  when the field is left, even after **Clear**. Only a date with a short year, such as 0026, goes.

### Dates

- Within two seconds of midnight, or of the device's waking, every screen goes by the device's date. A
  trip's form that's already open keeps its own.
- A trip can't be saved with a date after today, and a backup that has one isn't opened. If a wrong clock
  has left such trips, every screen and the printed sheet name the latest, count the others, and ask
  for it to be corrected.
- Until the example is changed, its dates count back from the day that the page was loaded. They stay put
  over midnight, and over a reload while the tab has a half-written trip. The first change saves that
  tab's dates for every tab.

### Saving

- Deleting a trip, an obstacle or a route, or replacing the notebook, takes a yes in a dialog.
- An age limit or a route's new name is saved when the cursor leaves its field, or the screen is left by
  a link, Back, a reload, or closing or hiding the tab. If that save fails at a reload or a close, the
  browser asks first. A refused limit or a blank name leaves the old one. A new route needs **Add route**.
- A half-written trip outlasts a reload and a merge. It goes with its tab, or when that same tab replaces
  the notebook. If another tab replaces the notebook, it stays.
- A trip from a backup can have several notes for one lane. Its form lists the lane again for each, and
  keeps every height exactly.
- A save is refused if another tab or a merge has changed that trip, obstacle or route meanwhile.
- A tab that couldn't save keeps its changes, and saves them with the next one that there's room for.
  If another tab changes the saved notebook first, this one is **behind**. It shows no sheet, won't
  replace the notebook, and puts further changes only into its download. Each screen says "Another tab has
  changed the notebook. Download your changes, reload, and merge them." It adds that a merge won't carry
  over age limits, renaming or deleting.
- If the saved notebook can't be read, the example opens, and Settings offers the old text to download.

### Merging

An obstacle, trip or route is **shared** if both copies come from one original, however they've been
edited since. A backup of any age can be merged. Nothing changes until **Merge** is pressed, and our
settings stay.

- Each of their obstacles that isn't shared is added as new, or paired with an unshared one of ours,
  which takes only one. It starts out paired if exactly one unshared obstacle on each side has that name
  and place, ignoring case.
- A pair is shared from then on, in our backups too. Only deleting the obstacle or opening an older
  backup undoes it. A shared obstacle keeps our name, place and kind, and takes the greater number of lanes.
- A trip that only they have is added whole. A shared trip differs if its date, name, remarks, pole,
  notes or repavings do, in any order and whichever of a pair they name. Then "Keep ours" or "Take theirs"
  has to be chosen. A choice that drops, alters or redates a strike, a measurement or a repaving warns
  that a lane may look clearer than it is.
- A route that only they have is added, with " (merged)" after its name if we use that name. That's added
  only once, so two routes can end up with one name. A shared route keeps our name, and gains the stops
  that it lacks. Taken in their order, each goes straight after the stop before it on their route, or first.
- The preview follows the choices, and goes by our version of a trip until it's settled. It counts and
  names the new trips, obstacles, routes, stops and lanes, or says "Nothing new". If the backup only
  knows of a pair that we don't, it says so, and offers **Merge**.
- The preview warns of each lane where a strike or measurement enters an open conflict, having been in
  none, and of each obstacle where repaving would cancel a pass of ours that counts.
- A merge is refused if the file can't be opened, if either notebook is the example, or if an obstacle is
  shared with two in the other notebook, which the refusal names. If another tab has changed our notebook
  since the preview, that's shown afresh, and its choices start over.

## Limits

These could leave a sheet wrongly green:

- **A route can lack a hazard.** An obstacle that's added to a trip's form can miss the route if no
  lane is marked, or if it's added in a correction. After a merge, an obstacle of theirs may be only on
  "Main (merged)", while our "Main" stays green.
- **What was deleted comes back in a merge,** even a false pass, until every driver has deleted it. So
  does a stop that was taken off. A deleted obstacle's notes return as a difference in each shared trip.
- **Namesakes start out paired,** even if they differ in kind, lanes or direction, so one can borrow the
  other's passes.
- **A merge is silent on some changes.** "Take theirs" doesn't warn if it redates a pass to after a
  repaving. Their corrections to an obstacle's kind or a route's order aren't shown or taken.
- **A wrong date can defeat a repaving.** Once a future date comes round, its notice goes, and its passes
  outlast any earlier-dated repaving. A repaving that's dated years too early is saved, and cancels nothing.
- **Open a backup takes the file's age limits** without saying so.
- **"Trips since" can be lost.** A half-typed date can stand above a sheet that goes by every trip. A
  second tab that was already open can drop the date by changing its own fields.
- **A delete dialog can be out of date,** and take a strike that another tab has just added.
- **A refused load can come back as an earlier figure** after a reload, if the browser won't store even
  a blank. A notice says that the save failed.
- **"Take lane" can choose a sure lane with an open conflict** over a clean one. The conflict still shows.
- **Ages are rounded down,** so a pass that's 60 days old reads "1 month ago", and its tile has no date.

These are the others:

- "Trips since" can hide an older strike just above the need, and can take a spare lane with an open
  conflict off the survey list.
- Undoing the removal of two stops can put a route out of driving order.
- A half-written trip doesn't gain a lane that's added to its obstacle meanwhile.
- A damaged notebook of about 3 MB blocks every save, and the page has no way to be rid of it.
- If one driver paired two obstacles that another keeps apart, their notebooks won't merge. The second
  has to download a backup, delete one of the two, and merge with "Take theirs". Any of its notes and
  stops that the other notebook lacks then have to be entered again.
- Previewing a merge took 2 seconds with 300 unshared obstacles on each side, and 24 seconds with 1,000.

## What's proved

The proofs cover every notebook, load and date. They're about what the page works out from the notebook
and the day that it's given, and they stop at the values that the screens receive.

- **The crib sheet** has every obstacle of the route in order, and every lane of each. Rules 1, 2, 3 and 7
  hold, and an older pass never clears a lane. Whether a lane is cleared, sure or too low, its bounds, its
  conflicts and the order are just as the rules give them, with a date or without. The note that a lane
  quotes is a logged one that bears it out, and the reason for a recheck is true.
- **The summary** calls a route clear only if it has obstacles, and each has a sure lane. An obstacle
  without one is too low in every lane, or is on the survey list with each lane that isn't. Beside a sure
  lane, a spare one is listed just if its reason is a stale or future pass, repaving or a conflict. The
  height that past passes cover is exactly the most that's cleared everywhere, rechecks included.
- **An obstacle's page** gets the same bounds and conflicts as a sheet with no date, and each lane has just
  the condition that the rules give it. A lane is never Fresh while such a sheet calls its pass stale. An
  obstacle is in Conflict if any lane is, and Fresh only if all are.
- **A trip** has just what its form had, and a reopened form has just the trip's marks, measurements and
  repavings. Changing its route or adding an obstacle keeps those. A form gives no trip just if it's
  empty, undated, dated in the future, or lacks a height that can be read.
- **Saving or deleting** one thing leaves the rest alone, except that a trip can add its obstacles to the
  end of its route, and a deleted obstacle takes its own notes, repavings and stops. A save is refused if
  the record has changed from the copy that it's given.
- **The notebook** never names an obstacle or a lane that isn't there. That's proved of each change, and
  checked whenever a notebook is read. The latest trip from the future is found, and the others are
  counted. A backup that can be read is opened whole, unless it has such a trip.
- **A merge** keeps rules 8 and 9, and merging the same file again with the same choices changes nothing.
  It goes ahead just if the notebook is the one previewed and each differing trip has a choice. Which
  notebooks are refused, which pairs are allowed, which trips differ, which choices are risky, what becomes
  of obstacles, routes and settings, and the preview's two warnings are just as the rules give them.
- **The page** deletes or replaces only after a yes in a dialog, saves a trip just as its form gave it, and
  writes to storage only through the functions that app.stet lists. Correcting a trip, "Take theirs" and
  taking a stop off aren't covered, though each can drop a strike from a sheet. These proofs rely on
  Stet's model of a page, which is experimental.

## What's only tested

- Everything that's drawn or worded is only tested, including what each dialog asks, and that each screen
  hands over the right notebook, load, dates, lanes and order of stops.
- So are rules 4, 5 and 11, that a date leaves the notebook alone, and all that involves the browser's
  storage, a second tab, the clock or working offline. Touches and sleeps are emulated in Chromium, and
  nothing has been tried on a real phone.
- So are reading and writing heights as text, where every height is tried, and that a backup reads back
  as it was written.
- On the sheet, so are the choice between equally good lanes, the reason for a lane that isn't cleared, and
  taking the margin off the height that passes cover. Elsewhere, so are a lane's history, the order of the
  four middle conditions, the warning after a trip is saved, and the default age limits.
- In merging, so are which pairs are suggested, where a gained stop goes, the preview's lists, that only
  **Merge** saves, that a second merge isn't refused, and that long chains of swaps double nothing.

Page tests compare what's shown with answers worked out by hand, and readme.tests follows the example
above. Random notebooks, teams and pairs of tabs are checked against plain models, in model.tests,
team.tests and two_tabs.tests.

## For programmers

    stet prove --thorough && stet test --thorough --scripts    # takes about seven minutes
    stet release                                               # writes the site to site/dist

A host has to serve site/dist at the top of a site, and answer unknown paths with index.html.

The code is in site/src, and app.stet is its top.

- The rules have no vars or views. A sheet is worked out by evidence, verdicts, lane_facts, crib and
  outlook, in that order. The others are heights, records, notebook, condition, draft and backup.
- The merging folder has all of merging, from merge.stet, which does the work, to merge_button.stet. Ids
  are random, so a trip or a route is shared if its id is. An obstacle also keeps its partners' ids.
- logged.stet, crib_rules.stet and merging/merge_rules.stet state the rules again, for claims alone. Keep
  them and the tests' models apart from the code that they check, or one slip would change both.
- store.stet keeps the notebook, unsaved.stet the half-written trips, remembering.stet the sheet's fields,
  and calendar.stet today's date. The other files draw the screens.
- Tests build notebooks with samples.tests, and take common steps with driving.tests. They move the date
  with `sleep_for_days`, since waiting out a day would take a minute.

The page uses Stet's look, data table, sortable list, combobox, dialogs, toasts, icons and file button.
It leaves these parts:

- It has no tabs widget, since each screen has an address, and no zoomable, since the route's drawing
  only needs to scroll.
- It has no relative_time, since a trip has only a date, and no diff_view, since a trip's notes have no order.
- It has no drafts.Autosave, since the trip form edits a plain record that the claims are about.
- It has no undo, since one press could silently take a strike back.
- Obstacles are paired by a select and not a combobox, since that always shows the choice, and is a
  phone's own picker.
- The crib sheet isn't a data_table, since it mustn't be sorted, filtered or paged.
