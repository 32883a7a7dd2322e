# Wind Tunnel Gain Ledger

This page is a run-by-run log for a wind tunnel. It takes out the tunnel's drift, and shows whether
a season of small gains adds up on the whole car. It also finds the gains that vanished when parts
were combined, and names the old decisions that are most worth retesting.

- A **configuration** is a car with a list of parts. Each is built on a parent by one change.
- A **session** is one unbroken spell in the tunnel, and has one reference car.
- A **reference run** is a run of that car. The car doesn't change, so any movement in its readings
  is the tunnel's drift, and the runs in between are corrected for it.
- **Scatter** is how far apart two runs of the same car usually land, once the drift is out.
- You **adopt** a configuration to make it today's car. Each change on the way to it is a **step**.
- The **promised** total is what the adopted parts gained when they were first tried.
- The **booked** total is the sum of what each step gained over the one before.
- The **measured** total is what today's car gained over the starting car, run back to back.

## Running it

It runs in the browser with no server, and keeps the season there. It's written in Stet, whose pages
are experimental, and it has been tried only in Chromium.

    stet run --watch       # serves it at http://127.0.0.1:8080
    stet test --scripts    # needs Chromium, and Python for the check of colors
    stet prove
    stet release           # writes a static site to site/dist

## An example

1. The first visit opens an invented season. Choose **Start your own**, give it a title, and choose
   **Start season**.
2. Choose **Import a sheet**, paste this, and choose **Import**.

   ```
   Session,Date,Configuration,Parts,Downforce,Drag
   Day 1,2027-01-04,Base,Nose,400.00,100.00
   Day 1,2027-01-04,Fin,Nose; Fin,401.05,100.00
   Day 1,2027-01-04,Fin,Nose; Fin,401.25,100.00
   Day 1,2027-01-04,Vane,Nose; Vane,401.10,100.00
   Day 1,2027-01-04,Both,Nose; Vane; Fin,401.60,100.00
   Day 1,2027-01-04,Base,Nose,400.50,100.00
   ```

   Base is the reference car, and drifts up by 0.10 a run. Without that, Fin gains 1.00 on average,
   Vane 0.80 and Both 1.20. Fin's two runs are 0.10 apart, which is the scatter.
3. In the **Family tree**, click Both, and then **Adopt**.
4. Open the **Ledger**. It says "The gains don't add up", with +1.80 promised, +1.20 booked and
   +1.20 ± 0.10 measured. So 0.60 is missing, and scatter could explain only 0.18.
5. **Combinations** shows why: the fin gave +1.00 alone, but only +0.40 on Vane.

You can also start sessions in the **Run log**, and type or paste their runs. Rerun the reference
every few runs, and now and then run today's car and the starting car in one session. To combine
parts, add a configuration that borrows their changes. **Retests** ranks the old decisions.

## What is proved and what is only tested

The proofs cover the calculations in site/src/rules, whenever those return an answer. These things
are proved:

- **A run without a reference run on both sides stays provisional,** and any other test run is
  corrected for drift, in downforce, drag and net. Each corrected run counts once, with its own car
  and gain. Provisional runs don't touch the season's scatter or a car's own, and the booked and
  promised totals leave provisional steps out.
- **A gain smaller than the scatter between repeats is never called real.** Gains, scatters and
  verdicts follow the rules under Scatter and gains, and those under Twins on what's real.
- **Each configuration's parts list is exactly its parent's with the logged changes applied,** even
  in a tree that's been corrected or opened from a file. No change takes off a part that isn't
  there, or fits one that is, and rebuilding the tree keeps each change as it was logged.
- **The Ledger's steps** lead from the starting car to today's, each with its own gain. Its check
  and its answer follow the rules below, and it answers whenever there's a scatter and a settled
  check. Both of those depend on corrected runs alone.
- **A step has the right promise if it touches no part that an earlier step did,** and so has any
  other that isn't taking a promise back. If a settled step exactly undoes the settled step before
  it, their two promises add up to nothing.
- **A combination's members make exactly its change, or the change that it undoes,** in the order
  shown. That's checked on every call, and it's proved that each listed one has passed. It shows its
  own gain and its members' settled ones, and is judged only if all are settled and have a scatter.
- **Retests** are in order, and "Run it again" is always of a car on the adopted branch.
- **A split never loses a run, changes its readings or reorders the season's runs.** It divides the
  session as the rules below say, changes no other, and gives a title that's free on that date. No
  run is corrected by a reference run on the other side.
- **An import gives each row that was read a run at its place,** and logs no other. If the row lists
  parts, the run's configuration has just those. Sharing rows among a split session's halves loses
  and reorders none.
- **An import never changes a logged run or its configuration's parts.** Logged sessions keep their
  places and references, and nothing is adopted.
- **Importing the same sheet again never logs a run twice,** so long as the sheet and the log give
  the session the same title and date. No second such session is started, and one that grows ends
  with one run for each row. If each row has a run at its place, nothing is logged. The places run
  on through any later halves that the sheet doesn't list.

A reading's range and a file's ids are checked as they come in. Everything else is only tested, and
that includes these things:

- The search for combinations, and the exact margin by which one is judged. The promises rest on
  that search, so if it misses one, the gains may seem to add up.
- Which steps take promises back and how much, beyond what's said above, and that a removal and its
  return change no earlier step's promise.
- That logging a provisional run leaves the corrected runs, the check and the answer as they were,
  and so never turns a settled answer into "too early to say".
- The retests' stakes, ages and reasons, the heights in the family tree, and each area's total.
- That an edit, a paste or a save changes the log as it should, and the number in a split's title.
- The rest of an import: reading the text, a run's readings, note and striking out, the choice of
  its car, name, parent, reference and half, which sheets are accepted, and the preview.
- That a row which looks logged never becomes a run unless you've said that it's new. That's tried
  on drawn renames, splits, deletions and retitled rows.
- All that the screens show, and that they use the season's own cost of drag. Page tests read each
  gain's verdict, and test/verdict_colors.py reads the pixels of the Ledger's steps and the family
  tree's dots, in both themes.

## The rules

### Runs and drift

Readings have two decimals, and are from −100,000 to 100,000.

A test run is corrected exactly when its own session has a reference run before it and after it. Its
gain is its height above the straight line between the nearest two, to the nearest hundredth. That
goes by run order and not by the clock. A run that's struck out keeps its place, and one that's
deleted doesn't. Sessions stay in the order that they were started, whatever their dates.

### Scatter and gains

The season's scatter is the root mean square of these gaps, rounded up to a hundredth. A car's own
scatter counts the gaps that are that car's.

- How far each reference run is off the line between the reference runs on either side of it.
- How far each corrected run is from the same configuration's last one against the same reference
  car. Runs against different reference cars don't count as repeats here.

Two cars are compared directly if one was the other's reference, and otherwise through a reference
that they share. A configuration's gain is the mean of what the runs show of it against its parent.
It's *settled* if it comes from corrected runs alone, and is otherwise marked provisional. In a sum,
scatters add as squares.

A gain or a loss is called real exactly when it's settled, and is larger than each of these. A tie
isn't enough.

- The season's scatter. With no scatter to go by, nothing is real.
- The own scatter of each of the two cars, and of each reference car that they're compared through.
- The scatter between the runs that the gain is the mean of, and between the other car's.
- The scatter of the reference runs in each session that those runs come from.

### Twins

Twins are configurations with exactly the same parts. They're the same car, so a difference between
them is scatter. It's the size of the later-added one's gain over the earlier, from corrected runs
alone.

A car's own scatter is at least its largest difference from a twin. So no configuration's gain over
its parent, nor the whole car's, is real unless it beats that for both cars. The whole car never
shows a real gain or loss if it's a twin of the starting car. Twins keep their own gains, the
season's scatter leaves them out, and only a session's reference configuration brackets a run.

An imported row that could be any of several twins is the session's reference, then today's car,
then the first added. It matches its logged run whichever twin that's of, unless it names another.

### The Ledger

The booked total includes steps that are within scatter, since they're on the car. A step that's a
combination promises its members' gains, and any other its own, unless it takes promises back.

A step **takes back promises** if all that it does is undo earlier changes that each had their own,
as a booked step or as a member of one. For each part, that's the change that last touched it, and
swaps in a row may be undone together. A step that takes a promise back has its own, so undoing that
restores it. A promise's scatter counts when it's made and again when it's taken back, so the
Ledger's margin widens.

So adopting a change's removal and then its return leaves the promised total as it was, once both
are measured. There's one exception. If the removal is also the first trial alone of something that
an earlier package did, that package may become a combination, which changes its promise.

A **whole-car check** is of an adopted configuration that has shared a session with the starting
car, not counting runs that are struck out. It's settled once one session has both cars between
reference runs, or has one there against the other, and every step up to it is settled. Its gain is
the mean of the runs in every session that measured both. The first step alone is no check on a
longer branch.

The Ledger goes by the latest settled check, or by the latest of all if none is settled. "Latest"
means furthest along the branch, and not most recently run. Later steps are reported apart. If it
passes over later checks, a line names the latest one's car, and says if it needs a reference run
and which step is the first to be measured.

The season is judged only if that check is settled and there's a scatter. The gains "don't add up"
exactly when the whole car falls short of its steps' promises by more than scatter. They "add up"
exactly when it's within scatter of them, and shows a real gain.

### Combinations

A *package* is a change of several parts. A *combination* is a change that settled trials of smaller
changes, or of the same change on a simpler car, make up exactly. Those trials are its *members*.
Its shortfall has to beat their scatters and its own, added as squares. The search for members gives
up after 2,000 tries, and the change is then treated as one that was never tried in pieces.

**Swaps in a row** may make up a change where single trials can't, and each is then a member. A part
that one trial fits and the next swaps for another drops out, so long as neither of the
combination's cars has it. The row counts as one trial, on the car that it begins on. So if it's the
whole change, it has to begin on a simpler car, or on one as simple and be added earlier. A row
between the very same two cars is only a repeat.

**Taking a package apart** isn't trying its changes alone, so such trials are no members of it. That
goes for the package, a car that's built on it, and any other car whose line had all of its changes
made, such as a twin. Nor is a trial a member of a package that it's built on, if it puts back just
what was taken off.

### Retests

A retest's stake is what reversing the decision was measured to win, plus twice the scatter, plus
any gain that its adopted combination lost. Each later change adds a quarter to its weight, or a
half in the same area of the car. The list is ranked by the large figure, which is stake times
weight. A member is cleared of a lost gain once the trial that's most like today's car is on the
combined car, or on one that descends from it.

A combination is retested through its members, and theirs. It's also a decision by itself if it's
left off, can still go on today's car, and has a trial of its own that's a real gain. It then has
the figures that it would if its parts had never been tried alone, so every trial of the same change
counts, and it's listed once, under the first. It adds to no other decision's weight.

### Splitting a session

If the balance was re-zeroed partway through a session, choose **Split session here** in the menu of
the first run after the jump. That run and those after it move to a new session directly after the
old one, with the same date and reference car. A split is refused only at a session's first run, or
at a run that has been deleted. If it's undone, or its later half deleted, while the Run log is
showing that half, the log shows the session that it came from.

The old session keeps its title. The new one's ends in " (2)", or in the lowest higher number that
no session on that date has, in any case. That replaces any digits in round brackets at the old
title's end, so "Day 1 (7)" can give "Day 1 (2)".

### Reading a sheet or a paste

A sheet is pasted text or a CSV file in UTF-8, such as the page's own export. Its cells are split by
commas, tabs or semicolons, whichever its header uses. The header names the columns, in any order or
case, and none twice. Parts, Downforce and Drag are required. Session, Date, Configuration,
Reference car, Parent, Area, Standing and Note are optional, and others are ignored.

Parts is the car's whole list, split at semicolons, so a part whose name has one can't be listed. A
Standing of "Struck out" strikes the run out. A row is bad if it has more cells than the header, or
a blank under Session or Date. Nothing changes until the preview is accepted, and one bad row
refuses the whole sheet. The preview's provisional runs are all of the session's, old and new.

A sheet and Paste runs both refuse these:

- A reading with a mark that may be for thousands, or one that may have been split at a comma into
  the note's column.
- A row that quotation marks stretch over several lines, if two of those each have numbers under
  both Downforce and Drag, as with two ditto marks. Other quoted cells may have line breaks. This
  can't catch a swallowed line that lacks a reading, or has one that's mistyped or in the wrong
  column, or a single run that's swallowed by the header. It also refuses a true note whose second
  line has numbers in just those places.

### A sheet's sessions and cars

Rows with the same Session, in any case, and Date (as 2027-01-04) are one session, and must be
together. If the sheet lacks either column, the dialog asks for it. Its fields start blank, so that
yesterday's sheet doesn't pass for a new session.

A new session goes last. Its reference is what its first row gives under Reference car, or else that
row's car. For a session that's logged already, the rows have to match its runs in order, by car and
readings, and further rows are added. A row still matches by its parts if its name has since gone to
a newer car with other parts. If two sessions match, the rows are bad.

Taking the rows in order, a row's car is:

1. The configuration that it names. Its Parts must match, or be blank. Any other row needs parts.
2. The configuration that has its parts.
3. A new one. Without a name, it's named after its change, with "on" its parent and then a number if
   that's taken. Unless Parent names one, its parent is whichever differs by the fewest parts, of
   the reference and the cars in the session's earlier rows. Ties go to the reference, and then to
   the latest row.

Parent may use an earlier row's name, and Reference car the name of any row in its session. Parent
and Area are read only for a car that the sheet adds, and its first row decides. So an export can go
into a new season only if each parent was run no later than its child.

The reference is settled before its session's other rows, so it takes its own row's name. A new one
is built on the reference of the last session in the log, or else on today's car. If its Parent is a
new row above it, that's settled first, with the previous reference standing in. In a season with no
runs and only the starting car, the first reference becomes the starting car.

### A split session's sheet

A sheet may still list a split session as one, so its rows are compared with the halves' runs end to
end, whatever the later halves are now called. Further rows are added to the last half. To add to an
earlier one, the sheet has to list the next too, as the export does.

- A row past the first half's end that differs from the moved run there is bad. It isn't added to
  the first half, since it may be that run before a correction.
- If the first half is given a run by hand, the sheet is refused until it has that row too, and the
  messages only say that rows differ.
- If the first half has been renamed or deleted, its rows are bad while a half that the sheet
  doesn't list is still logged. Give them the first half's new title, or another one if they're new
  runs.
- If the later half has been deleted, the sheet puts its runs back in the first half, so the jump
  counts as scatter again.

### Logging a run twice

A run that's logged twice is a false repeat, which can make a gain look real. An import has two
checks for that. Paste runs has neither, so pasting the same runs twice logs them twice.

- A row that would be a new run *looks logged* if a run on its date has the same parts, downforce
  and drag, and isn't one that the sheet counts as already logged. The preview names those rows
  under each session that has such a run, even a struck-out one. Import is then disabled until
  **These are new runs** is ticked. The tick is cleared by a change to the sheet or to the dialog's
  Session or Date, or if another tab makes more rows look logged.
- The preview warns if a new session has a logged one's cars and readings from the first run on,
  whatever its date.

The first check can't catch a run whose date, parts or readings differ between the sheet and the
log, as they do once either has been corrected. Nor does it catch a row that's in the sheet twice,
whether both are new or one is counted as logged.

### The screens

Any screen can be judged by downforce, by drag saved, or by the net of the two. A real gain is
green, a real loss red, a result within scatter gray and a provisional one amber. The family tree's
axis fits the configurations in view.

### Saving and Undo

One season is kept at a time, and the Season menu downloads a backup. Replacing it comes with a
warning, unless it's the invented one as it came. The last 50 changes can be undone until the page
is reloaded, or another tab saves. A split or an import is one change. A correction is refused if
another tab has changed the same thing since its dialog opened.

A saved season that can't be read gives way to the invented one, with a warning that offers its text
as a download, unchanged. The Season menu offers it too for as long as the browser holds it. If that
has happened more than once, the menu numbers them from the oldest.

## Known limits

Each of these can mislead, and is settled as the page stands. The limits on quotation marks, on a
split session's sheet and on logging a run twice are given with those rules.

Retests has two bugs:

- **It can drop an old decision that was never retested,** when a package loses a part and no
  decision stands for the rest. Say that a flap gains 1.00 on the starting car and is left off, and
  a fin and a vane are adopted as one package. The flap is listed. Adopt taking the fin off, and
  Retests says "No decision is in doubt".
- **It can call a configuration adopted that never was,** if today's car happens to have its change.
  Adopt a fin and then a vane, and add a package of both to the starting car without running it.
  That's listed as "Adopted without being measured". It also counts as a change to the car, and
  raises other retests' weights.

In judging gains:

- **Luck often passes as real,** since scatter is a typical gap and not a confidence interval. Of
  parts that did nothing and were run once, about a quarter were called a real gain or loss. With a
  scatter of 0.00, +0.01 is real.
- **One untried part hides a package's loss.** If a fin and a vane each gain 1.00, and give 0.30
  together with an untried bracket, that's no combination. It promises only 0.30, and the Ledger may
  say that the gains add up.
- **The search for members can give up without saying so,** with the same result. That takes a dense
  web of overlapping packages, such as 21 parts tried in every pair and one triple. It can also miss
  swaps of several parts at once, if the same part has to go on and come off twice.
- **The better of two rival parts isn't named for a retest** if the other was adopted, as when two
  wings each replace the old one at +1.50 and +1.00, and the second goes on the car.
- **A lost gain can be listed twice** under Gains that vanished. A fin that gains 1.00 alone and
  nothing on a later car is listed once for going on that car and once for coming off. It stays
  there after the Ledger has stopped promising it.

In keeping the log:

- **Deleted runs come back** if their sheet is imported again, and the preview counts them as new.
- **Striking a run out in the sheet does nothing** once that run is logged.
- **A stray separator can go unnoticed in a short row.** Under `Parts,Downforce,Drag,Run`, the row
  `Nose,400,5,100` has a drag of 5.00.
- **An export can come back as a different tree** in a new season. Its first reference becomes the
  starting car even if it names a Parent, so the old starting car can end up as that car's child.
- **Changing Built on rewrites the parts of every later car,** even those that have been run, and
  the dialog doesn't name them.
- **The Fit box can take a different part from the one typed.** Enter may choose Big fin for Fin,
  and a comma makes two parts. The dialog shows the result before it's saved.
- **A save can be lost,** since the browser's ordinary storage is used. A browser that's killed may
  lose its last minute of saves, and reopen on the invented season with no warning. Two tabs that
  save in the same few milliseconds may lose one.

## The code

site/src/rules/ has the rules and their claims, and knows nothing of the page. The `_spec` files say
what the evidence, a combination, the ledger, a split and an import have to hold. Keep them apart
from the code that they check.

- analysis.stet shows the order that the rules run in, and what's proved of the whole.
- combinations.stet judges a combination, and members.stet finds its members. For that, chains.stet
  offers single trials and swaps in a row, and cover.stet chooses among them.
- promises.stet says what each step promises, and ledger.stet totals and checks the steps.
- decisions.stet lists the decisions, and retests.stet ranks them.
- An import goes through sheet_cells, sheet_rows, sheet_splits, sheet_import, sheet_tally,
  sheet_lookalikes and sheet_preview, in that order. pasted.stet reads Paste runs, row_checks.stet
  has what the two share, and csv_export.stet writes the export.
- fixtures.tests builds seasons for tests, and says which helper to use when.

site/src/state.stet saves the season, and place.stet reads the address. site/src/views/ has the
screens, each beside its styles and its page tests.

It uses Stet's look, icons, data_table, tree_view, undo, uploads, dialog, toasts, tabs, menus,
tooltips, shortcuts and MultiSelect. It leaves four parts that might have fitted:

- zoomable, since the charts scroll sideways under a fixed axis, and their text keeps its size.
- sortable, since runs are rarely out of order, and a slip of a drag would change their corrections.
- panes, since the two columns of a screen just stack on a phone.
- diff_view, since a parts list is a set and has no lines to compare.
