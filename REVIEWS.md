# Reviews

Bugs 1 and 2 of the first review, and all three of the second, have since been fixed. The other
findings stand, except that the owner has confirmed that "Trips since" keeps older strikes that matter.

## January 9, 2027, at a82ac2b

I built the page and drove it in Chromium, with real keys and clicks. I tried no phone or other browser.
Below, the load is 15' 6" with a 3" margin unless it says otherwise.

These went as they should:

- 200 random notebooks, with and without a date, against a model that I wrote from the rules. They had
  ties in height and day, and days at the edge of each age limit. All orders, bounds and counts of
  conflicts agreed, so I found nothing wrong with the sheet's proved rules.
- Odd heights and margins in both units, time zones from UTC-10 to UTC+14, saving twice, going from one
  trip's form to another's, and emptying the notebook and opening its backup twice.
- Three drivers swapping backups, merging one file twice, and a merge that has to be refused.
- 1,000 obstacles with 35,000 notes, where the sheet, the lists and a save each took under a second.
  Previewing a merge took 24 seconds with 1,000 unshared obstacles on each side, and 2 seconds with 300.

### Bugs, worst first

1. **For a minute after the device wakes, the page goes by the day that it went to sleep.**
   - Input: open the page on January 9. Move the clock on three days without running the page's timers,
     as a sleeping device does. (I moved the page's `Date`, and didn't suspend a machine.) Within a
     minute, press "Log a trip", fill it in at leisure and save it. Or read a sheet whose only pass
     is from January 10, 2026.
   - Right: the trip is dated January 12. The sheet says "Recheck lane 1", as the pass is 367 days old.
   - Seen: the form started at January 9, still had it 70 seconds later, and saved the trip so with no
     warning. January 12, typed at once, was refused as "in the future". The sheet said "Take lane 1"
     and "as of Jan 9, 2027" until the minute was up.
2. **A tab whose save has failed misses another tab's strike, and then can't save.**
   - Input: open two tabs, and fill the site's storage (I used filler). In tab A log a trip, which can't
     be saved. In tab B delete an old trip to make room, and log a strike at 15' 0" at Birch, a one-lane
     bridge that was passed at 17' 0". That's saved. In tab A, read the sheet for 15' 0" with a 6"
     margin. Then delete three trips there.
   - Right: Birch says "Go around" with its conflict, since the lower figure governs, or else tab A says
     that it's out of date. Once there's room, tab A saves, as it does with no second tab.
   - Seen: tab A said "Take lane 1" at Birch. Its notice said only that its own changes weren't saved,
     and they still weren't after the deletions.
3. **Clear doesn't empty a half-typed or impossible date.**
   - Input: in "Trips since", type 11/31/2026, or just 12/10, or backspace over one part of a good date.
     Leave the field, and press Clear.
   - Right: the field is empty. The ticket says that one press clears it, and README.md that a
     half-typed date goes when the field is left.
   - Seen: the text stayed, even after a second press. So "Trips since 11/31/2026" stood above a green
     "Previously cleared all the way" that rested on a pass from October. The page did show a notice that
     the date was invalid. A short year, such as 0026, does go.
4. **Two undos can put a route out of driving order.**
   - Input: on a route of Ash, Birch and Cedar, take off Ash and then Birch. Press Undo for Ash, and
     then for Birch.
   - Right: Ash, Birch, Cedar, since both changes were undone.
   - Seen: Birch, Ash, Cedar was saved, and the crib sheet called the obstacles in that order.
5. **A large notebook that can't be read blocks every save.**
   - Input: put 3 MB of damaged text in the saved notebook's place, and reload. Then open a good backup,
     or start an empty notebook, and press Replace. A notebook of 35,000 notes is about 2.4 MB.
   - Right: there's some way to get a working notebook back, as there is when the damaged text is short.
   - Seen: both ended in "This browser couldn't save your latest changes", and a reload brought back the
     example. The old text can be downloaded, but the page has no way to be rid of it.
6. **A half-written trip outlasts a notebook that's replaced in another tab.**
   - Input: begin a trip in tab A, open a backup in tab B, and reload tab A.
   - Right: README.md says that it goes when the notebook is replaced.
   - Seen: the form came back, as "what you had written here". Nothing was lost.

### For the owner to decide

I tried each of these. They look deliberate, and README.md gives most of them, but they could hurt someone.

- **A deleted false pass comes back.** I deleted a 17' 0" pass, and merged a backup that still had it.
  The preview called it "1 new trip", and "Survey first" became "Take lane 1".
- **Namesakes start out paired, even if they differ in kind and lanes.** Their two-lane wire "Ash" was
  paired with our one-lane bridge "Ash", as neither had a place. One press of Merge gave our bridge
  "Take lane 2" on their pass. A bridge's two directions would be paired in the same way.
- **"Take theirs" doesn't warn when it revives a pass.** Their copy dated a pass after our repaving. The
  preview showed both dates but no warning, and "Repaved since" became "Take lane 1".
- **A pass that a wrong clock dated ahead outlasts a later repaving.** When its date came round, the
  notice went and the lane said "Take lane 1". Until then, the notebook's own backup won't open.
- **A delete dialog can be out of date.** It said only "Its passes will no longer count" after another
  tab had added a strike to that trip, and Delete took the strike too.
- **"Trips since" keeps older strikes that matter, though the ticket leaves older trips out.** A 2024
  strike at 15' 2", since repaved, still gave "Go around" after last week's pass at 17' 0". This is the
  safe side, and README.md already asks about it.
- **"Trips since" hides other older strikes.** With a recent pass at 15' 9" and an older strike at
  15' 10", the lane read "at least 15' 9"", with no hint that there's under an inch to spare.
- **"Trips since" can take a spare lane with an open conflict off the survey list.** That happened with
  a strike at 16' 6" three days ago, and a 17' 0" pass from before the date. The conflict still showed.
- **A second tab can drop the date.** I set it in tab A, and changed the margin in tab B, which was open
  already. When tab A next opened its sheet, the date was gone, and two "Survey first" were "Take lane 1".

## January 9, 2027, again, at edf46c1

I looked where the review above didn't, and didn't retry its bugs. The code is the same. I drove the
released page in Chromium, with real keys, clicks and touches. The phone was Chromium's emulation of one.
Below, the route is Ash, Birch and Cedar, lane 1 of each was passed at 17' 0" on November 10, 2026, and
the margin is 6".

These went as they should:

- Every screen fitted a 360-pixel phone. The sheet printed legibly from dark mode, and ran on to 16
  pages for 60 stops.
- Every screen opened with the server stopped, and a trip outlasted killing the browser just after Save.
  A tab that was frozen, or came back by Back, showed another tab's new strike.
- Dragging stops by mouse, touch and keys, also while the route changed in another tab. Losing an
  obstacle, or the whole notebook, under each screen that shows them. Back from a half-written trip.
- Backups that were empty, cut short, doubled, deeply nested, or had one id twice or a byte order mark.
- Short years and impossible dates in a trip, bad age limits, the least and greatest loads, odd
  addresses, markup and emoji in a name, five locales, and sorting and searching 60 trips.

### Bugs, worst first

1. **On a phone, scrolling down to the sheet can change the load.**
   - Input: on a touch screen of 390 by 844, enter a load of 16' 9". The sheet says "Survey 3 places before
     you go". Swipe straight up to read it, starting on the track of the slider that runs across the
     screen, about a fifth of the way along.
   - Right: the page scrolls and the load stays 16' 9", since the finger never moved along the slider.
   - Seen: the page scrolled, and the load became 13' 4" as its field went out of sight. The sheet said
     "Previously cleared all the way", and "Take lane 1" at all three. Only its figures, such as "Load +
     margin", gave that away. A swipe from the middle gave 15' 6". A reload kept the wrong load.
2. **A load or margin that's refused comes back as a smaller one.**
   - Input: with a load of 16' 9", type `16.75` over it, key by key. It's refused, and there's no sheet.
     Go to Trips and back, or reload.
   - Right: the load is 16' 9", the last one that was entered, or there's still no sheet. A test in
     crib_screen.tests says that what can't be read "isn't remembered".
   - Seen: the load was 16' 0", with no warning, and "Survey 3 places" had become "Previously cleared all
     the way". In the same way, a margin of `0.5 ft` came back as 0", and `1/2 ft` as 1".
3. **An age limit is lost if Settings is left by Back.**
   - Input: go from the sheet for 15' 0" to Settings, and type 30 for a bridge's days. With the cursor
     still in the field, press the browser's Back.
   - Right: the sheet says "Recheck lane 1", as the passes are 60 days old, or the page says that the
     limit wasn't saved. There's no Save button, and leaving the field in the usual way saves it.
   - Seen: "Previously cleared all the way", with the limit still at 365 and no warning. A reload loses
     it too. Back also loses a route's new name.

### For the owner to decide

I tried each of these. They look deliberate, but they could hurt someone.

- **An obstacle that's added in a trip's form can miss the route.** On a trip along the route, I made a
  new wire and marked no lane. Then I added it to an older trip, by correcting that, as touched. Neither
  form offered to put it on the route, and the sheet stayed "Previously cleared all the way" without it.
- **After a merge, our route can lack a hazard that theirs has.** Each driver had made a "Main", and
  theirs also had a wire that was touched at 15' 0". The other three obstacles were paired. The wire went
  only on "Main (merged)", and our "Main" stayed green for a load of 15' 0".
- **A merge says "Nothing new" of another driver's corrections.** They had changed Birch from a bridge to
  a wire, which goes stale in half the time, and put the stops in another order. The preview showed neither.
- **"Take lane" can choose a lane with an open conflict over a clean one.** For a load of 15' 0", a wire's
  lane 1 had dropped from 17' 0" to a strike at 15' 7", and was then passed at 15' 6". Lane 2 was passed
  at 17' 0" that same day. The order was "Take lane 1", the lane of the stop before. The conflict showed.
- **"Open a backup" takes the file's age limits without saying so.** Our 30 days became their 365, and
  three "Recheck lane 1" became "Take lane 1". The dialog counts only trips and obstacles.
- **A trip's year can be far out.** Repavings dated 2017 and 1027, in place of 2027, were saved with no
  question. One that's dated so early cancels no pass.
- **Ages are rounded down.** A pass that's 60 days old reads "1 month ago", on paper too, and a tile gives
  no date. That could be taken as within a permit's 30 days.
- **A half-written trip doesn't gain a lane.** With Birch marked, I gave it a second lane in another tab.
  The form still had one, even after a reload, so nothing could be marked in the new lane.
