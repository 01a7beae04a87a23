# Bridge Clearance Notebook

Trip notes for an escort team that runs a height pole ahead of tall loads. The page narrows the
clearance of every bridge and wire, lane by lane. For a new load on a familiar route, it gives a crib
sheet and a list of places to survey again. It has no server, and keeps the notebook in the browser.

It's written in Stet, whose pages are experimental. A past pass is no guarantee, so still run the pole.

## Using it

    stet run        # serves it at http://127.0.0.1:8080
    stet release    # writes the site to site/dist

A host has to serve site/dist at the top of a site, and answer unknown paths with index.html.

The first visit opens a made-up example. **Start my own notebook** empties it. Then:

1. **Routes:** name a route, and list what it passes under.
2. **Trips:** after each run, log the pole's height, the lanes that it cleared or touched, and any
   measurements or repaving. Heights can be typed as `15' 6"`, `15 6` or `4.72 m`.
3. **Crib sheet:** enter a load and a margin to get the lane to take at each obstacle. It prints.
4. **Obstacles** shows how each lane's bounds narrowed, and which evidence is stale. **Settings** has
   the units, the age limits and backups. Opening a backup replaces the notebook, and doesn't merge.

## The rules

From [the brief](SPEC.md):

- A lane is **previously cleared** only if that same lane passed at the load's height plus the margin.
- **Repaving** cancels all earlier passes there.
- When a strike contradicts a pass, **the lower figure governs**, and the conflict stays visible.

Where the brief is silent, the page takes the safer reading. These are the owner's to overrule:

- A contradicted pass counts for nothing, even for a load that's under the strike, since a strike
  doesn't say how far the obstacle has dropped. A lower pass that isn't contradicted still counts,
  but one from before the conflict is marked for a recheck.
- Repaving covers every lane of the obstacle. It also cancels other trips' passes on the same day.
  The trip that reports it is taken to have driven on the new surface.
- A measurement narrows the bounds, and can contradict a pass, but never clears a lane by itself.
  After repaving it's only an upper limit.
- Strikes never expire. If a wire is raised or a bridge rebuilt, add it as a new obstacle.
- A pass goes stale after 365 days, or 180 under a wire or a signal. It still clears the lane, which
  is then marked for a recheck.
- Lanes count from the driver's left, and each direction of travel is its own obstacle.
- A trip can't be dated in the future. Between feet and meters, evidence is shown rounded down and
  the height that's needed rounded up, and comparisons are exact.

## What's proved

`stet prove` proves these for every notebook and load, of the functions that work out the sheet.

- The sheet has every obstacle of the route, in order. It calls a lane cleared, or picks it, only if
  a logged trip passed in that lane at the load's height plus the margin, no repaving is logged there
  on a later day, and in that lane nothing so low ever struck and no less room was ever measured
  (crib.stet).
- The other way round, any such pass that isn't canceled or contradicted does clear its lane
  (verdicts.stet). That claim shares the code's meaning of those two words, so that they don't
  throw out too much is only tested.
- A lane's upper bound is its lowest strike or measurement, and its lower bound is never above that.
  Every strike at or below a pass in the lane is in its list of conflicts (evidence.stet).
- Every obstacle on a sheet has a lane that's cleared and in no doubt, or is too low in every lane,
  or is on the survey list (outlook.stet). Which lanes are in doubt from age is only tested.
- No route or trip names an obstacle or a lane that isn't there (notebook.stet).
- Deleting a trip, an obstacle or a route, or replacing the notebook, follows a yes in a dialog
  (app.stet). This one rests on Stet's experimental model of a page.

## What's only tested

Everything that's drawn or worded, including that conflicts show on the screen and that each lane
gets its own tile. Also reading typed heights, turning the form into a trip, the choice among cleared
lanes, the tallest load that a route covers, saving and backups. Page tests compare the figures and
drawings with answers worked out by hand, and generated trips are compared with a plain model of the
rules. Opening without a network was tried by hand in Chromium, and has no test.

    stet prove --thorough && stet test --thorough --scripts

## The code

It's all in site/src. The rules have no vars or views: heights, evidence, verdicts, records,
notebook, crib, outlook, condition, draft and backup. store.stet holds the saved notebook, and the
rest draws it.

The page uses Stet's look, data table, sortable list, combobox, dialogs, toasts, icons and file
button. It leaves these parts:

- tabs, since each screen has an address and the look's nav links to it.
- zoomable, since the route's drawing is text and boxes that reflow, and only needs to scroll.
- relative_time, since it takes a moment, and a trip has only a date.
- undo, since one press could silently take a strike back. A trip is corrected in its form.
- data_table for the crib sheet itself, which is a list in driving order that mustn't be sorted,
  filtered or paged, with a different number of lanes at each stop.
