# Reviews

## January 9, 2027, at a82ac2b

I built the page and drove it in Chromium, with real keys and clicks. I tried no phone or other browser.
Below, the load is 15' 6" with a 3" margin unless it says otherwise.

These went as they should:

- 200 random notebooks, with and without a date, against a model that I wrote from the rules. They had
  ties in height and day, and days at the edge of each age limit. All orders, bounds and counts of
  conflicts agreed, so I found nothing wrong with the sheet's proved rules.
- Odd heights and margins in both units, time zones from UTC-10 to UTC+14, saving twice, going from one
  trip's form to another's, and emptying the notebook and opening its backup twice.
- Three drivers swapping backups, merging one file twice, and a merge that has to be refused.
- 1,000 obstacles with 35,000 notes, where the sheet, the lists and a save each took under a second.
  Previewing a merge took 24 seconds with 1,000 unshared obstacles on each side, and 2 seconds with 300.

### Bugs, worst first

1. **For a minute after the device wakes, the page goes by the day that it went to sleep.**
   - Input: open the page on January 9. Move the clock on three days without running the page's timers,
     as a sleeping device does. (I moved the page's `Date`, and didn't suspend a machine.) Within a
     minute, press "Log a trip", fill it in at leisure and save it. Or read a sheet whose only pass
     is from January 10, 2026.
   - Right: the trip is dated January 12. The sheet says "Recheck lane 1", as the pass is 367 days old.
   - Seen: the form started at January 9, still had it 70 seconds later, and saved the trip so with no
     warning. January 12, typed at once, was refused as "in the future". The sheet said "Take lane 1"
     and "as of Jan 9, 2027" until the minute was up.
2. **A tab whose save has failed misses another tab's strike, and then can't save.**
   - Input: open two tabs, and fill the site's storage (I used filler). In tab A log a trip, which can't
     be saved. In tab B delete an old trip to make room, and log a strike at 15' 0" at Birch, a one-lane
     bridge that was passed at 17' 0". That's saved. In tab A, read the sheet for 15' 0" with a 6"
     margin. Then delete three trips there.
   - Right: Birch says "Go around" with its conflict, since the lower figure governs, or else tab A says
     that it's out of date. Once there's room, tab A saves, as it does with no second tab.
   - Seen: tab A said "Take lane 1" at Birch. Its notice said only that its own changes weren't saved,
     and they still weren't after the deletions.
3. **Clear doesn't empty a half-typed or impossible date.**
   - Input: in "Trips since", type 11/31/2026, or just 12/10, or backspace over one part of a good date.
     Leave the field, and press Clear.
   - Right: the field is empty. The ticket says that one press clears it, and README.md that a
     half-typed date goes when the field is left.
   - Seen: the text stayed, even after a second press. So "Trips since 11/31/2026" stood above a green
     "Previously cleared all the way" that rested on a pass from October. The page did show a notice that
     the date was invalid. A short year, such as 0026, does go.
4. **Two undos can put a route out of driving order.**
   - Input: on a route of Ash, Birch and Cedar, take off Ash and then Birch. Press Undo for Ash, and
     then for Birch.
   - Right: Ash, Birch, Cedar, since both changes were undone.
   - Seen: Birch, Ash, Cedar was saved, and the crib sheet called the obstacles in that order.
5. **A large notebook that can't be read blocks every save.**
   - Input: put 3 MB of damaged text in the saved notebook's place, and reload. Then open a good backup,
     or start an empty notebook, and press Replace. A notebook of 35,000 notes is about 2.4 MB.
   - Right: there's some way to get a working notebook back, as there is when the damaged text is short.
   - Seen: both ended in "This browser couldn't save your latest changes", and a reload brought back the
     example. The old text can be downloaded, but the page has no way to be rid of it.
6. **A half-written trip outlasts a notebook that's replaced in another tab.**
   - Input: begin a trip in tab A, open a backup in tab B, and reload tab A.
   - Right: README.md says that it goes when the notebook is replaced.
   - Seen: the form came back, as "what you had written here". Nothing was lost.

### For the owner to decide

I tried each of these. They look deliberate, and README.md gives most of them, but they could hurt someone.

- **A deleted false pass comes back.** I deleted a 17' 0" pass, and merged a backup that still had it.
  The preview called it "1 new trip", and "Survey first" became "Take lane 1".
- **Namesakes start out paired, even if they differ in kind and lanes.** Their two-lane wire "Ash" was
  paired with our one-lane bridge "Ash", as neither had a place. One press of Merge gave our bridge
  "Take lane 2" on their pass. A bridge's two directions would be paired in the same way.
- **"Take theirs" doesn't warn when it revives a pass.** Their copy dated a pass after our repaving. The
  preview showed both dates but no warning, and "Repaved since" became "Take lane 1".
- **A pass that a wrong clock dated ahead outlasts a later repaving.** When its date came round, the
  notice went and the lane said "Take lane 1". Until then, the notebook's own backup won't open.
- **A delete dialog can be out of date.** It said only "Its passes will no longer count" after another
  tab had added a strike to that trip, and Delete took the strike too.
- **"Trips since" keeps older strikes that matter, though the ticket leaves older trips out.** A 2024
  strike at 15' 2", since repaved, still gave "Go around" after last week's pass at 17' 0". This is the
  safe side, and README.md already asks about it.
- **"Trips since" hides other older strikes.** With a recent pass at 15' 9" and an older strike at
  15' 10", the lane read "at least 15' 9"", with no hint that there's under an inch to spare.
- **"Trips since" can take a spare lane with an open conflict off the survey list.** That happened with
  a strike at 16' 6" three days ago, and a 17' 0" pass from before the date. The conflict still showed.
- **A second tab can drop the date.** I set it in tab A, and changed the margin in tab B, which was open
  already. When tab A next opened its sheet, the date was gone, and two "Survey first" were "Take lane 1".
