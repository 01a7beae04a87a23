# Bridge Clearance Notebook

Trip notes for an escort team that runs a height pole ahead of tall loads. The page narrows the
clearance of every bridge and wire, lane by lane. For a new load on a familiar route, it gives a crib
sheet and a list of places to survey again. It has no server, and keeps the notebook in the browser.

It's written in Stet, whose pages are experimental. A past pass is no guarantee, so still run the pole.

## Using it

    stet run        # serves it at http://127.0.0.1:8080
    stet release    # writes the site to site/dist

A host has to serve site/dist at the top of a site, and answer unknown paths with index.html.

The first visit opens a made-up example. **Start my own notebook** empties it. Then:

1. **Routes:** name a route, and list what it passes under.
2. **Trips:** after each run, log the pole's height, the lanes that it cleared or touched, and any
   measurements or repaving. Heights can be typed as `15' 6"`, `15 6` or `4.72 m`. In a notebook
   that's kept in meters, `5 10` is refused, since it could be either.
3. **Crib sheet:** enter a load and a margin to get the lane to take at each obstacle. It prints. If a
   permit accepts only a recent survey, set **Trips since** too.
4. **Obstacles** shows how each lane's bounds narrowed, and which evidence is stale. **Settings** has
   the units, the age limits and backups. **Open a backup** replaces the notebook, and **Merge a
   backup** adds another driver's to it.

### Swapping notebooks in a team

1. Each driver presses **Download a backup**, and sends the file to one of the team.
2. That driver merges the files one by one, pairing the obstacles that were entered twice, and
   settling any trip that differs. Then they download a new backup, and send it round.
3. Everyone else merges that one. It carries the pairs, so nobody makes them again.

Swap as often as you like, since nothing is doubled. There are two limits:

- **What you deleted comes back** if the other notebook still has it, since a merge can't tell that
  it was deleted on purpose. So does a stop that you took off a route. To be rid of something, every
  driver has to delete it. A deleted obstacle's notes come back as a difference in each shared trip.
- **A merge can't join two obstacles that one notebook keeps apart.** If one driver paired two that
  another added separately, their notebooks won't merge in either direction, and the refusal names the
  obstacles. That's why one driver should do the pairing. To get past it, the driver who has the two
  downloads a backup, deletes one of them, and merges again, choosing "Take theirs" to get its notes
  back. Any of its notes and stops that the other notebook lacks have to be entered again.

## The rules

From [the brief](SPEC.md):

- A lane is **previously cleared** only if that same lane passed at the load's height plus the margin.
- **Repaving** cancels all earlier passes there.
- When a strike contradicts a pass, **the lower figure governs**, and the conflict stays visible.

Where the brief is silent, the page does as follows. These are the owner's to overrule:

- A contradicted pass counts for nothing, even for a load that's under the strike, since a strike
  doesn't say how far the obstacle has dropped. A lower pass that isn't contradicted still counts,
  but one from before the conflict, or from its day, is marked for a recheck. A conflict dates from
  its strike or measurement, even if the higher pass came later.
- Repaving covers every lane of the obstacle. It also cancels other trips' passes on the same day.
  The trip that reports it is taken to have driven on the new surface, so its own passes count there.
  Work that was half done has to be reported again when it's finished.
- A measurement narrows the bounds, and can contradict a pass, but never clears a lane by itself.
  After repaving it's only an upper limit.
- Strikes never expire, though a sheet with a date leaves out an older one that's no danger (see
  [Trips since](#trips-since)). If a wire is raised or a bridge rebuilt, add it as a new obstacle.
- A pass goes stale after 365 days, or 180 under a wire or a signal. It still clears the lane, which
  is then marked for a recheck.
- The obstacle list and an obstacle's page judge a lane by its passes that still count. The first of
  these that fits applies:
  1. **Conflict:** it has an open conflict.
  2. **Repaved since:** no pass counts, and repaving canceled one.
  3. **No pass:** no pass counts.
  4. **Stale:** none is within the age limit. A pass that's dated after today isn't within it.
  5. **Partly stale:** none at the greatest height passed is within it.
  6. **Fresh.**
- An obstacle takes the most pressing of its lanes, and the list sorts, in this order: Conflict,
  Repaved since, Stale, Partly stale, No pass, Fresh.
- A wrong clock can leave a trip dated after today. While there's one, every screen and the printed
  sheet name the latest, count the others, and ask for it to be corrected. A lane that such a pass
  clears is marked for a recheck, as "Pass is dated in the future" unless it has had a conflict since.
  A backup that has such a trip isn't opened. **Once that date comes round, the page can't tell:** the
  notice goes, and the trip's passes outlast any repaving that's dated before them.
- Lanes count from the driver's left, and each direction of travel is its own obstacle.
- A trip can't be dated in the future. Between feet and meters, evidence is shown rounded down and
  the height that's needed rounded up, and comparisons are exact.
- A half-written trip outlasts a reload, but goes with its tab, or when the notebook is replaced.
- A save is refused if another tab or a merge has changed that trip, obstacle or route meanwhile.
- Until the example is changed, its dates count back from the day that the page was loaded. They stay
  put over midnight, and over a reload too while the tab has a half-written trip. The first change
  saves that tab's dates for every tab.
- If the saved notebook can't be read, the example opens, and Settings offers the old text to download.
- A backup that was made elsewhere can have several notes for one lane on one trip, such as a pass and
  a strike. That trip's form lists the lane again for each, and keeps every height exactly.

### What a sheet goes by

These always hold:

- A sheet is only ever for a load and margin that we chose, and never for a piece of a refused one.
- A sheet goes by today's date and every saved strike, or isn't shown.

In detail:

- Scrolling leaves the load alone. The height slider is left off phones and tablets. On a laptop with
  a touch screen, it heeds the mouse and keys, but not a finger or a pen.
- A load or margin that's left refused or blank comes back empty, with no sheet until it's filled in.
  The other field, the route and the date come back as they were left. If the browser won't store
  even that, a notice says so, and a reload brings back the last that it did store.
- Within two seconds of midnight, or of the device's waking, every screen goes by the device's date. A
  trip's form that's already open keeps its date.
- A tab that couldn't save keeps its changes, and saves them with the next one that there's room for.
  But once another tab has changed the saved notebook, it shows no crib sheet, and each screen says
  "Another tab has changed the notebook. Download your changes, reload, and merge them." Until it's
  reloaded, further changes go only into that download, and it refuses to replace the notebook. The
  notice adds that a merge won't carry over age limits, renaming or deleting.

### Age limits and route names

A valid age limit or a route's new name is never lost without warning. Each is saved when the cursor
leaves its field, or when the screen is left in any way: by a link, Back, a reload, closing the tab or
putting it out of sight. If that save fails at a reload or a close, the browser asks first. A refused
limit or a blank name leaves the old one. A route that's only being named is still added just by **Add
route**.

### Trips since

The crib sheet has an optional date, which starts empty. No other screen uses it, nor do backups or merging.

- With a date, the sheet goes by the trips dated on or after that day. An older pass or measurement
  shows no room, and the age limits still apply to the rest.
- "No pass on record" becomes "No pass since Jan 30, 2027". The summary and the printed heading say
  "trips since Jan 30, 2027".
- A date after today shows no sheet, and says "Choose today or an earlier day."
- The date is remembered with the load and margin, whatever the route or units. **Clear** empties it.

These always hold:

- A pass from before the date never clears a lane.
- With no date, the sheet goes by every trip.
- Choosing a date never changes the notebook.
- A date never clears a lane that isn't cleared without one, takes away a recheck while leaving the
  lane cleared, or takes away a "Too low".

A date mustn't hide a strike, or the sheet would say "Take lane" where the pole has touched. So this
much of the older trips stays, and the summary says so when it shows any:

- **Every conflict** stays visible, whatever its dates. Its lower figure still governs, a contradicted
  pass still counts for nothing, and a lower pass from before the conflict is still marked for a recheck.
- **A strike or measurement that's too low for this load** still makes its lane "Too low".

Any other older strike or measurement is left out, even from the lane's bounds.

In detail:

- A date after today is remembered too, so a reload shows the message again, and not a sheet from
  every trip.
- A date that's only half typed counts as none, and goes when the field is left.
- A date is remembered even while the load or margin can't be read.
- A remembered date stays on its day, and doesn't move along with today.

### Merging

An obstacle, trip or route is **shared** if both copies come from one original, through backups or
merges, however they've been edited since. Any backup can be merged, old ones too. Nothing changes
until "Merge" is pressed, and our settings and half-written trips stay.

- **Obstacles.** Each of theirs that isn't shared is added as new, or paired with an unshared one of
  ours, which takes only one. It starts out paired only if exactly one unshared obstacle on each side
  has that name and place, ignoring case. A pair is shared from then on, in our backups too. A shared
  obstacle keeps our name, place and kind, and takes the greater number of lanes. Notes keep their lanes.
- **Trips.** One that only they have is added whole. Where a shared trip differs, "Keep ours" or "Take
  theirs" has to be chosen. A choice that would drop or alter a strike, measurement or repaving warns
  that a lane may look clearer than it is. The order of the notes is no difference, nor is which
  obstacle of a pair they name.
- **Routes.** One that only they have is added, with " (merged)" after its name if we use that name. A
  shared one keeps our name and order, and gains the stops that it lacks. Taken in their order, each
  goes straight after the stop before it on their route, or first if there's none.
- **The preview** counts and names the new trips, obstacles and routes, and the stops and lanes that
  ours gain. It lists each lane that would gain an open conflict, and each obstacle where repaving would
  cancel a pass of ours that counts now. It follows the choices, or says "Nothing new".
- **It's refused** if "Open a backup" refuses the file, if either notebook is the example, if an
  obstacle is shared with two in the other notebook, or if another tab has changed our notebook since
  the preview was shown. In that last case the preview is shown afresh.

These always hold:

- After a merge, every pass, strike, measurement and repaving from either notebook is there, with its
  own obstacle, lane, height and date, and there are no others. The only exception is the version of a
  shared trip that was chosen against.
- A merge never takes an obstacle off a route, or reorders our stops.
- Merging the same file again with the same choices changes nothing, and swapping backups back and
  forth never doubles a trip, an obstacle or a route.

Where the ticket on merging is silent, the page does as follows:

- A trip's name and remarks count as differences. A different date alters every note in the trip.
- Until a differing trip is settled, the preview goes by our version of it.
- A conflict is new if its strike or measurement wasn't in an open one before. So a lane that has a
  conflict can gain another, but one more pass above the same strike isn't listed.
- A preview that's shown afresh starts its choices over.
- A backup with nothing new may still know of a pair that we don't. The preview then says so, and
  offers "Merge".
- A pair can't be undone, except by deleting the obstacle, which forgets it, or opening an older backup.
- " (merged)" is added once, so two routes can end up with one name.

## What's proved

`stet prove` proves these for every notebook, load and date. They're about what the page works out from
the notebook and the day that it's given. That a tab has the latest notebook and the right day, saves
its changes, and shows the answers truly is [only tested](#whats-only-tested).

The claims on the sheet are in terms of the trips as they were logged: logged.stet states the rules
again, and calls none of the code that applies them.

**The crib sheet** (crib.stet)

- It has every obstacle of the route, in order, and every lane of each.
- A pass **counts** unless another trip reports repaving there on that day or later, or a strike or
  measurement in its lane contradicts it.
- A lane is **cleared** if, and only if, a pass that counts was at the load's height plus the margin, or
  higher. It's **too low** if, and only if, a pole that high or lower struck, or less room was measured.
  The note that's quoted for it is a logged one that shows so.
- A lane is **sure** just if a pass that clears it is within the age limit and has had no open conflict
  since, and none that clears it is dated after today. A pass that's given as stale is older than the
  limit, and one that's given as in the future is dated after today.
- The order is "Take lane" if a lane is sure. Otherwise it's "Recheck lane" if a lane is cleared, "Go
  around" if all are too low, and "Survey first" if neither. The lane that it names earned that order.
- A lane's upper bound is its lowest strike or measurement, and its lower bound is the highest pass or
  measurement that counts. The fresh part of that is the highest one within the age limit.
- Every two notes that contradict each other are in their lane's conflicts, whatever the load. Nothing
  else is, and only repaving settles one. One that's open quotes a note that hasn't been paved over.
- With a **Trips since** date, all of that holds with two changes. Only a pass or a measurement from that
  day on shows room. An older strike or measurement is an upper bound only if it rules the load out
  or is in a conflict.
- So a pass from before the date never clears a lane, or sets its lower bound. A lane that's cleared
  or sure with a date is so without one too. "Too low" and the conflicts go by every trip, whatever
  the date.

**What it adds up to** (outlook.stet)

- A route is called clear only if it has obstacles, and each has a sure lane.
- Every obstacle has a sure lane, or is too low in every lane, or is on the survey list, with each of
  its lanes that isn't too low.
- Beside a sure lane, a spare one is listed just if the reason given for it is a stale pass, repaving, a
  conflict or a pass from the future. Which reason a lane that isn't cleared gets is only tested. One
  that's too low, needs a higher pole or has no pass since the date is left off, even if it has a
  conflict or old passes.
- The height that the summary says past passes cover, before the margin is taken off, is exactly the
  most that's cleared at every obstacle. It includes passes that need a recheck.

**The obstacle list, and an obstacle's page** (condition.stet)

- An obstacle's own page gets the same bounds and conflicts as a sheet with no date.
- Each lane has just the condition that the rules above give it. So it's never "Fresh" without a pass
  that counts and is within the age limit, nor while a crib sheet with no date calls its pass stale,
  for any load.
- An obstacle has the most pressing condition of its lanes. That's always an open conflict if it has
  one, and "Fresh" only if every lane is. The order of the four between is only tested.

**Getting notes in, and keeping them** (draft.stet, notebook.stet, backup.stet)

- A trip has every mark, measurement and repaving in its form, and no others. It has the form's pole,
  date, name and remarks too. A form gives no trip just if it's empty, undated, dated in the future, or
  lacks a height that can be read. That a typed height is read rightly is only tested.
- A trip that's reopened has all of its passes, strikes, measurements and repavings in the form, and no
  others. Changing the route or adding an obstacle keeps what's been marked or measured.
- Saving or deleting one thing leaves the other trips, obstacles and routes as they were, except that
  a trip can add its obstacles to the end of the route driven. Deleting an obstacle takes out only its
  own readings, repavings and stops.
- A route is saved in the order that the Routes screen gives. That dragging a stop, or Undo, gives the
  right order is only tested.
- A save is refused if its trip, obstacle or route has changed from the copy that the screen started
  with. That each screen hands over the right copy is only tested.
- No route or trip names an obstacle or a lane that isn't there. That's proved of each change, and
  checked at run time when a notebook is read from storage or a file.
- If any trip is dated after today, the latest is found and the others are counted, and otherwise none
  is. That every screen and the printed sheet then show the notice is only tested.
- A backup that can be read is opened whole, unless it has a trip from the future.

**Merging** (pairing.stet, dispute.stet, merge.stet, gains.stet). merged.stet states the rules again.

- Two notebooks are refused just if one is the example, or an obstacle is shared with two in the other.
  Shared obstacles always go together, and two of theirs never go with one of ours. Any other pair can
  be chosen. Which pairs are suggested is only tested.
- A merge goes ahead just if the notebook is the one that was previewed, and each trip that differs has
  a choice. Otherwise it changes nothing. The settings stay.
- A shared trip differs just if its date, name, remarks, pole or notes do, in any order and whichever
  of a pair they name. A choice is called risky just if it drops or redates a strike, a measurement or a
  repaving that the other version has.
- Afterward, each trip of ours is exactly as it was, unless "Take theirs" was chosen. Each of theirs is
  there with its date and all of its notes, at its own obstacles or their partners, unless "Keep ours"
  was chosen. There are no other trips or notes.
- An obstacle of ours keeps its name, place and kind, has the greater number of lanes, and is shared
  with all that either copy was. Only those of theirs that have no partner are added.
- A route of ours keeps its name and its stops in order, and gains just the stops of their copy. A new
  route has its own stops in order, and " (merged)" just if we use its name. Where a gained stop goes is
  only tested.
- Merging the same file again with the same choices changes nothing. That it isn't refused, and that
  longer chains of swaps double nothing, is only tested.
- The lanes that gain an open conflict, and the obstacles where repaving cancels a pass that counts,
  are all found, and no others. The preview's other lists, and "Nothing new", are only tested.

**The page** (app.stet), as far as Stet's experimental model of a page is right

- Deleting a trip, an obstacle or a route, or replacing the notebook, takes a yes in a dialog. No claim
  says what the dialog asks. Correcting a trip, "Take theirs" and taking a stop off a route aren't
  covered, though each can drop a strike from a sheet.
- A trip that's logged or corrected is saved just as its form gave it.
- Only the functions that app.stet lists can write to the browser's storage.

## What's only tested

The proofs stop at the values that the screens are given. These are only tested, and
[REVIEWS.md](REVIEWS.md) lists the bugs that have been found in them:

- Everything that's drawn or worded, including that each lane gets its tile and each conflict its
  sentence, and taking the margin off the height that past passes cover.
- That the screens go by the right notebook, load, "Trips since" and today's date, and that the form's
  buttons mark the right lanes.
- That scrolling leaves the load alone, that a refused load or margin comes back empty, and that the
  screens catch up after a sleep. Touches and sleeps are emulated, and haven't been tried on a phone.
- That a tab with unsaved changes drops its sheet once another has saved, and overwrites nothing.
- That an age limit or a route's name is saved however its screen is left.
- That "Trips since" is remembered and cleared, refuses a day after today, and leaves the notebook
  alone, and when the summary says that older notes still count.
- Reading and writing heights as text, so also that a reopened trip keeps its figures. Every height is tried.
- The choice between equally good lanes, the reason given for a lane that isn't proven, a lane's
  history, the warning after a trip is saved, and the default limits of 365 and 180 days.
- That only "Merge" saves a merge, and that the preview shows each difference and warning.
- What each dialog says will be lost. It describes the notebook as it was when the dialog opened.
- Saving in the browser, two tabs at once, keeping a half-written trip, keeping the example's dates
  still, opening without a network, and that a backup reads back as it was written.

Page tests compare the figures and drawings with answers worked out by hand. Generated notebooks are
compared with a plain model (model.tests), in the sheet's calls, the lanes' conditions and on the screen.
With a date, the calls are compared with that model, and with the sheet that deleting the older trips gives.
In team.tests, three drivers edit and swap notebooks at random, and each merge is checked against a plain model.
In two_tabs.tests, two tabs save in turn with storage full at times, and are checked against another.

    stet prove --thorough && stet test --thorough --scripts

## The code

It's all in site/src. The rules have no vars or views: heights, evidence, verdicts, records,
notebook, crib, outlook, condition, draft and backup, and for merging, pairing, dispute, merge and
gains. logged.stet and merged.stet are only for claims. store.stet holds the saved notebook,
unsaved.stet the half-written trips, and the rest draws them. calendar.stet puts the device's date
behind a port. The page asks for it every second, so a test moves it with `sleep_for_days`, since
waiting out a day would take a minute.

Ids are random, so a trip or a route is shared if its id is. An obstacle also keeps the ids of those
that it has been paired with, as its `aliases`, and two are shared if they have any id in common.

The page uses Stet's look, data table, sortable list, combobox, dialogs, toasts, icons and file
button. It leaves these parts:

- tabs, since each screen has an address and the look's nav links to it.
- zoomable, since the route's drawing is text and boxes that reflow, and only needs to scroll.
- relative_time, since it takes a moment, and a trip has only a date.
- drafts.Autosave, since it keeps a form's `editing.Draft`, and the trip form edits a plain record that
  the claims are about.
- undo, since one press could silently take a strike back. A trip is corrected in its form.
- diff_view, since it compares lines of text, and a trip's notes have no order. Each version is listed
  under its own choice.
- combobox for pairing obstacles, since a select always shows the choice, and is a phone's own picker.
- data_table for the crib sheet itself, which is a list in driving order that mustn't be sorted,
  filtered or paged, with a different number of lanes at each stop.
