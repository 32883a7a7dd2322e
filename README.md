# Wind Tunnel Gain Ledger

A run-by-run log for a wind tunnel. It takes out the tunnel's drift, grows a family tree of
configurations, and shows whether a season of small gains adds up on the whole car. It runs in the
browser with no server, and keeps the season there. It's written in Stet, whose pages are
experimental, and it has been tried only in Chromium.

    stet run --watch       # serves it at http://127.0.0.1:8080
    stet test --scripts    # needs Chromium, and Python for the check of colors
    stet prove
    stet release           # writes a static site to site/dist

## Using it

The first visit opens an invented season. Look around, and then choose **Start your own**.

1. In the **Run log**, start a session and run its reference car. Add configurations, log their runs
   (or paste them from a spreadsheet), and rerun the reference every few runs. Or **Import a sheet**,
   which makes the sessions and configurations from each run's parts.
2. In the **Family tree**, adopt what works. To combine parts, add a configuration that borrows
   their changes.
3. Now and then, run today's car and the starting car in one session. The **Ledger** sets that
   against what the parts promised.
4. **Combinations** shows the gains that vanished, and **Retests** ranks the old decisions.

Any screen can be judged by downforce, by drag saved, or by the net of the two. The last 50 changes
can be undone until the page is reloaded, or another tab saves. The Season menu downloads a backup.

The family tree's axis fits the configurations in view. A retest's large figure is its stake times
its weight, which is what the list is ranked by.

## Splitting a session

If the balance was re-zeroed partway through a session, choose **Split session here** in the menu of
the first run after the jump. That run and those after it move, unchanged and in order, to a new
session directly after the old one, with the same date and reference car. A session can't be split
at its first run. No run is corrected across a split, and one Undo takes it back.

The old session keeps its title. The new one's ends in " (2)", or in the lowest higher number that
no session on that date has, in any case. That replaces a number in brackets at the old title's end.

## Importing a sheet

A sheet is pasted text or a CSV file. Its first row names the columns, in any order or case. Parts,
Downforce and Drag are required. Session, Date, Configuration, Reference car, Parent, Area, Standing
and Note are optional, and others are ignored. Parts is the car's whole list, split at semicolons. A
Standing of "Struck out" strikes the run out. The exported CSV is such a sheet.

A quoted cell may have line breaks. But a row that quotation marks stretch over several lines is bad
if two of those lines each have numbers under both Downforce and Drag, as with two ditto marks.
Paste runs has the same rule. It can't catch a swallowed line that lacks a reading, or has one
that's mistyped or in the wrong column, or a single run that's swallowed by the header. It also
refuses a true note whose second line has numbers in just those places.

Rows with the same Session and Date (as 2027-01-04) are one session, and must be together. A new
session goes last. Its reference is what its first row gives under Reference car, or else that row's
car. A session that's logged already keeps its reference and its runs. The rows have to match those
in order, by car and readings, and further rows are added. If two sessions match, the rows are bad.

A sheet may still list a split session as one. So rows past the end of a half go on into the next
half, whatever that's now called, and further rows are added to the last. To add to an earlier half,
the sheet has to list the next one too, as the export does. If the session that a sheet names was
split, and has since been renamed or deleted, its rows are bad while a half that the sheet doesn't
list is still logged. Give them the first half's new title, or another one if they're new runs.

Taking the rows in order, a row's car is:

1. The configuration that it names. Its Parts must match, or be blank. Any other row needs parts.
2. The configuration that has its parts. Among twins, that's the session's reference, then today's
   car, then the first added.
3. A new one. Without a name, it's named after its change, with "on" its parent and then a number if
   that's taken. Unless Parent names one, its parent is whichever differs by the fewest parts, of the
   reference and the cars in the session's earlier rows. Ties go to the reference, and then to the
   latest row. A new reference is built on the previous session's, or else on today's car.

Parent may use an earlier row's name, and Reference car the name of any row in its session. In a
season with no runs and only the starting car, the first reference becomes the starting car.

A row that would be a new run *looks logged* if a run on its date has the same parts, downforce and
drag, and that run isn't one that the sheet counts as already logged. The preview names those rows
under each session that has such a run, even a struck-out one. Import is then disabled until **These
are new runs** is ticked. The tick is cleared by a change to the sheet or to the dialog's Session or
Date, or if another tab makes more rows look logged.

Nothing changes until the preview is accepted, and one bad row refuses the whole sheet. An import
adopts nothing, and one Undo takes it all back.

## The rules that it keeps

The proofs cover the calculations in site/src/rules, whenever those return an answer. What the
screens show is only tested, as is all that's listed at the end of this section.

**A run without a reference run on both sides stays provisional.**
It's proved that a test run is corrected exactly when its own session has a reference run before it
and after it, and is otherwise provisional. A gain between two configurations is either marked
provisional or comes from corrected runs alone. Provisional runs don't touch the season's scatter or
a car's own, and the booked and promised totals leave provisional steps out.

**A gain smaller than the scatter between repeats is never called real.**
It's proved that a gain or a loss between two cars is called real exactly when it isn't provisional,
and is larger than each of these:

- The season's scatter. With no scatter to go by, nothing is real.
- The own scatter of each of the two cars, and of each reference car that they're compared through.
  A car's own scatter is at least its largest difference from a twin (see the next rule).
- The scatter between the runs that the gain is the mean of, and between the other car's.
- The scatter of the reference runs in each session that those runs come from.

It's proved too that the season's scatter is the root mean square of these gaps, rounded up to a
hundredth, and that a car's own scatter counts the gaps that are that car's:

- How far each reference run is off the line between the reference runs on either side of it.
- How far each corrected run is from the same configuration's last one against the same reference
  car. Runs against different reference cars don't count as repeats here.

**A gain is never called real unless it beats the measured difference between either of its cars and
any twin of that car.** Twins are configurations with exactly the same parts, and only corrected
runs measure their difference. This is proved of each configuration's gain over its parent, and of
the whole car's. It's also proved that the whole car never shows a real gain or loss if it's a twin
of the starting car.

**Logging a provisional run never turns a settled answer on the Ledger into "too early to say".**
Part of this is proved: the Ledger gives an answer whenever there's a scatter and a settled
whole-car check, and both depend on corrected runs alone. It's only tested that logging a
provisional run leaves the corrected runs, the check and the answer as they were.

**Each configuration's parts list is exactly its parent's with the logged changes applied.**
This is proved of every family tree that the page can hold, including one that's been corrected or
opened from a file. It's also proved that no change takes off a part that isn't there, or fits one
that is, and that rebuilding the tree from its log keeps each change as it was logged.

**A split never loses a run, changes its readings, or changes the order of the season's runs.**
This is proved. It's also proved that the session is divided at the chosen run, that both halves
have its date and reference, and that no other session changes. A split is refused only at a
session's first run, or at a run that has been deleted.

**No run is corrected by a reference run on the other side of a split.**
It's proved that a run in either half is corrected only if its own half has a reference run before
it and after it. The drift line is drawn between the nearest two in that half, as in any session.
But if the later half is deleted, importing the day's sheet puts its runs back in the first half.

**An imported run's configuration has exactly the parts that its row lists.**
It's proved that once a sheet is accepted, each row that was read has a run at its place in its
session, and no other run is logged. If the row lists parts, the run's configuration has just those.
Sharing a split session's rows among its halves is proved to lose and reorder none.

**Importing the same sheet again never logs a run twice.**
This is proved only where the sheet and the log call a session by the same title and date:

- An import never starts a second session with that title and date.
- A session that it adds to ends with one run for each row.
- If each row has a run at its place already, nothing is logged. The places run on through a split
  session's later halves, as long as the sheet doesn't list those too.

**A row that looks logged never becomes a run unless you've said that it's new.**
This is only tested, on drawn renames, splits, deletions and retitled rows. The rule can't catch a
run whose date, parts or readings differ between the sheet and the log, as they do once either has
been corrected. Nor does it catch a row that's in the sheet twice, whether both are new or one is
counted as logged. Such a run is logged again, and the false repeat can make a gain look real. The
preview also warns if a new session has a logged one's cars and readings from the first run on,
whatever its date. Paste runs has neither check.

**An import never changes a run that's already logged, or its configuration's parts.**
This is proved. It's also proved that logged sessions keep their places and references, and that
nothing is adopted.

**A combination's members, applied in some order, make exactly its change, or exactly the change
that it undoes.** The members that the search finds are checked on every call, and it's proved that
a listed combination has passed: in the order shown, each member's change fits, and they lead from
one of its two cars to the other. That the search finds them is only tested.

**Adopting a change's removal and then its return leaves the promised total as it was, once both are
measured.** It's proved that if a settled step exactly undoes the settled step before it, their two
promises add up to nothing. It's only tested that the same holds with other steps between them, and
that the two trials change no earlier step's promise. They can in one case: if the removal is also
the first trial alone of something that an earlier package did, that package may become a
combination.

These are proved too:

- **Drift.** A corrected gain is the run's height above the straight line between the nearest
  reference run on each side, to the nearest hundredth. That holds for downforce, drag and net.
- **Gains.** Every corrected run is counted once, with its own car and gain. A configuration's gain
  is the mean of what the runs show of it against its parent. In a sum, scatters add as squares.
- **The ledger.** Its steps lead from the starting car to today's car, each with its own gain.
- **The whole-car check.** The Ledger goes by the latest adopted car whose check is settled. If none
  is, it shows the latest that has a check at all. "Latest" means furthest along the branch, and not
  most recently run. Its gain is the mean of the runs in every session that measured both cars.
- **The answer.** The season is judged only if one session measured that car and the starting car
  between reference runs, every step up to it is settled, and there's a scatter. The gains "don't
  add up" exactly when the whole car falls short of those steps' promises by more than scatter. They
  "add up" exactly when it's within scatter of them, and shows a real gain.
- **Combinations.** A listed combination shows its own measured gain, and its members' settled ones.
  It's judged only if they're all settled and have a scatter.

The rest is only tested:

- Which combinations are found. The steps' promises rest on that, and so does the Ledger's answer.
  If one is missed, the gains may seem to add up.
- Which steps take back earlier promises, and how much, except for a step that undoes the one just
  before it. It's proved that the rest promise their members' gains, or else their own.
- The exact margin by which a combination is judged.
- The retests' stakes, ages and reasons. It's proved only that they're in order, and that "Run it
  again" is of a car on the adopted branch.
- The heights in the family tree, and the total for each area of the car.
- That an edit, a paste or a save changes the log as it should.
- The number in a split-off session's title. It's proved only that no other session on its date has
  that title.
- Reading a sheet's text into rows, sessions and parts, and refusing a row whose quotation marks
  have swallowed another.
- An imported run's readings, note and striking out, and its car if the row lists no parts.
- Which twin, name, parent and reference an import chooses, that a sound sheet is accepted (the
  second time too), and the preview.
- That a grown sheet's further rows go to a split session's last half, and that the sheet is refused
  once the first half has been renamed or deleted.
- All that the screens show, and that they use the season's own cost of drag. Page tests read which
  verdict each gain is drawn in. test/verdict_colors.py reads the pixels of the Ledger's steps and
  the family tree's dots, in both themes. A real gain is green, a real loss red, a result within
  scatter gray and a provisional one amber, so neither of the last two looks like a real gain.

A reading's range and a file's ids are checked at run time, as they come in.

## What was decided

The brief and the tickets leave these open.

- **Drift** is a straight line from one reference run to the next, by run order and not by the
  clock. It never crosses sessions. A run that's struck out keeps its place, and one that's deleted
  doesn't. Sessions stay in the order that they were started, whatever their dates.
- **A split's number** is the lowest that's free from 2 up, so "Day 1 (7)" can give "Day 1 (2)".
  Only digits in round brackets count as a number. If a split is undone, or its later half deleted,
  while the Run log is showing it, the log shows the session that it came from.
- **A split session's sheet** is compared with the halves' runs end to end. A row past the first
  half's end that differs from the moved run there is bad, and isn't added to the first half, since
  it may be that run before a correction. If the first half is given a run by hand, the sheet needs
  that row too, as it would for any session.
- **Scatter** is the root mean square of the gaps between successive corrected repeats, along with
  how far each reference run is off the line between its neighbors.
- **"Real"** means beating one scatter, and a tie doesn't. That's a typical gap and not a confidence
  interval, so a narrow real gain can be luck.
- **Two cars are compared** directly if one was the other's reference, and otherwise through a
  reference that they share.
- **Twins** are the same car, so a difference between them is scatter. It's the size of the
  later-added one's gain over the earlier, from corrected runs alone. They keep their own gains, the
  season's scatter leaves them out, and only a session's reference configuration brackets a run.
- **The booked total** includes steps that are within scatter, since they're on the car.
- **A step takes back promises** if all that it does is undo earlier changes that each had their
  own, as a booked step or as a member of one. For each part, that's the change that last touched
  it, and swaps in a row may be undone together. A step that takes a promise back has its own, so
  undoing that restores it. Any other step promises its members' gains, or else its own. The scatter
  of a promise counts when it's made and again when it's taken back, so the Ledger's margin widens.
- **A whole-car check** is of an adopted configuration that has shared a session with the starting
  car, not counting runs that are struck out. It's settled once one session has both cars between
  reference runs, or has one there against the other, and every step up to it is settled. The first
  step alone is no check on a longer branch.
- **The Ledger** goes by the latest settled check, and shows the latest unsettled one only if
  there's none. Later steps are reported apart from it. If it passes over later checks, a line names
  the latest one's car, and says if it needs a reference run and which step is the first to be
  measured.
- **A combination** is a change that settled trials of smaller changes, or of the same change on a
  simpler car, make up exactly. Its shortfall has to beat their scatters, added as squares. The
  search for those trials gives up after 2,000 tries, which takes a dense web of overlapping
  packages. The change is then treated as one that was never tried in pieces.
- **Swaps in a row** may make up a change where single trials can't, and each is then a member. A
  part that one trial fits and the next swaps for another drops out, so long as neither of the
  combination's cars has it. The row counts as one trial, on the car that it begins on. So if it's
  the whole change, it has to begin on a simpler car, or on one as simple and be added earlier. A
  row between the very same two cars is only a repeat.
- **Taking a package apart** isn't trying its changes alone, so such trials are no members of it.
  That goes for the package, a car that's built on it, and any other car whose line had all of its
  changes made, such as a twin. Nor is a trial a member of a package that it's built on, if it puts
  back just what was taken off.
- **A retest's stake** is what reversing the decision was measured to win, plus twice the scatter,
  plus any gain that its adopted combination lost. Each later change adds a quarter to its weight,
  or a half in the same area of the car. A member is cleared of a lost gain once the trial that's
  most like today's car is on the combined car, or on one that descends from it.
- **A combination is retested** through its members, and theirs. It's also a decision by itself if
  it's left off, can still go on today's car, and has a trial of its own that's a real gain. It then
  has the figures that it would if its parts had never been tried alone, so every trial of the same
  change counts, and it's listed once, under the first. It adds to no other decision's weight.
- **Readings** have two decimals, and are from −100,000 to 100,000. A paste is refused if a reading
  has a mark that may be for thousands, or may have been split at a comma into the note's column.
- **A sheet's cells** are split by commas, tabs or semicolons, whichever its header uses. It's
  refused if it names a column twice. A row is bad if it has more cells than the header, or a blank
  under Session or Date. A file has to be UTF-8. A part whose name has a semicolon can't be listed.
- **A sheet's sessions** match whatever their titles' case. The dialog's Session and Date start
  blank, so that yesterday's sheet doesn't pass for a new session. "The previous session" is the last
  in the log. The preview's provisional runs are all of the session's, old and new.
- **A sheet's reference** is settled before its session's other rows, so it takes its own row's name.
  If its Parent is a new row above it, that's settled first, with the previous reference standing in.
- **Parent and Area** are read only for a car that the sheet adds, and its first row decides. So an
  export can go into a new season only if each parent was run no later than its child.
- **A row matches its logged run** whichever twin that's of, unless the row names another twin. It
  still matches by its parts if its name has since gone to a newer car with other parts.
- **One season** is kept at a time. Replacing it comes with a warning, unless it's the example as it
  came. A correction is refused if another tab has changed the same thing since its dialog opened.
- **The browser's ordinary storage** is used, so a save can be lost. A browser that's killed may
  lose its last minute of saves, and two tabs that save in the same few milliseconds may lose one.
- **A saved season that can't be read** gives way to the example, with a warning that offers its
  text as a download, unchanged. The Season menu offers it too for as long as the browser holds it.
  If that has happened more than once, the menu numbers them from the oldest.

## Known limits

Each of these can mislead, and is settled as the page stands. REVIEWS.md has their inputs. The
limits of the checks on rows that look logged, and on quotation marks, are given with those rules.

Retests has two bugs:

- **It can drop an old decision that was never retested.** That happens when a package loses one of
  its parts, so that no decision stands for the rest. It may then say "No decision is in doubt".
- **It can call a configuration adopted that never was,** if today's car happens to have its change.
  That also counts as a change to the car, and raises other retests' weights.

In judging gains:

- **Luck often passes as real.** Of parts that did nothing and were run once, about a quarter were
  called a real gain or loss. With a scatter of 0.00, +0.01 is real.
- **One untried part hides a package's loss.** The package is then no combination, so it promises
  only what it gave, and the Ledger may say that the gains add up. It's the same when the search for
  members gives up, and the page doesn't say that it has. The search can also miss swaps of several
  parts at once, if the same part has to go on and come off twice.
- **The better of two rival parts isn't named for a retest** if the other one replaced the same part
  and was adopted.
- **A lost gain can be listed twice** under Gains that vanished, once for fitting the part and once
  for taking it off. It stays there after the Ledger has stopped promising it.

In keeping the log:

- **Pasting the same runs twice logs them twice,** with no warning.
- **Deleted runs come back** if their sheet is imported again, and the preview counts them as new. A
  deleted later half's runs go into the first half, so the jump counts as scatter again.
- **Striking a run out in the sheet does nothing** once that run is logged.
- **A run that's added by hand to a first half blocks the day's sheet,** and the messages only say
  that rows differ.
- **A stray separator can go unnoticed in a short row.** Under `Parts,Downforce,Drag,Run`, the row
  `Nose,400,5,100` has a drag of 5.00.
- **An export can come back as a different tree** in a new season, since its first reference becomes
  the starting car even if it names a Parent.
- **Changing Built on rewrites the parts of every later car,** even those that have been run, and
  the dialog doesn't name them.
- **The Fit box can take a different part from the one typed.** Enter may choose Big fin for Fin,
  and a comma makes two parts. The dialog shows the result before it's saved.
- **A killed browser can lose its last saves,** and may reopen on the example with no warning.

## The code

- site/src/rules/ has the rules and their claims, and knows nothing of the page. analysis.stet shows
  the order that they run in, and what's proved of the whole. The `_spec` files say what the
  evidence, a combination, the ledger, a split and an import have to hold. Keep them apart from the
  code that they check. A sheet goes through sheet_cells, sheet_rows, sheet_splits, sheet_import,
  sheet_lookalikes and sheet_preview, in that order.
- site/src/state.stet saves the season, and place.stet reads the address.
- site/src/views/ has the screens, each beside its styles and its page tests.

It uses Stet's look, icons, data_table, tree_view, undo, uploads, dialog, toasts, tabs, menus,
tooltips, shortcuts and MultiSelect. It leaves four parts that might have fitted:

- zoomable, since the charts scroll sideways under a fixed axis, and their text keeps its size.
- sortable, since runs are rarely out of order, and a slip of a drag would change their corrections.
- panes, since the two columns of a screen just stack on a phone.
- diff_view, since a parts list is a set and has no lines to compare.
