# Wind Tunnel Gain Ledger

A run-by-run log for a wind tunnel. It takes out the tunnel's drift, grows a family tree of
configurations, and shows whether a season of small gains adds up on the whole car. It runs in the
browser with no server, and keeps the season there. It's written in Stet, whose pages are
experimental, and it has been tried only in Chromium.

    stet run --watch    # serves it at http://127.0.0.1:8080
    stet test           # some of the page tests need Chromium
    stet prove
    stet release        # writes a static site to site/dist

## Using it

The first visit opens an invented season. Look around, and then choose **Start your own**.

1. In the **Run log**, start a session and run its reference car. Add configurations, log their runs
   (or paste them from a spreadsheet), and rerun the reference every few runs.
2. In the **Family tree**, adopt what works. To combine parts, add a configuration that borrows
   their changes.
3. Now and then, run today's car and the starting car in one session. The **Ledger** sets that
   against what the parts promised.
4. **Combinations** shows the gains that vanished, and **Retests** ranks the old decisions.

Any screen can be judged by downforce, by drag saved, or by the net of the two. The last 50 changes
can be undone until the page is reloaded, or another tab saves. The Season menu downloads a backup.

## The rules that it keeps

**A run without a reference run on both sides stays provisional.**
It's proved that a test run is corrected exactly when its own session has a reference run before it
and after it, and is otherwise provisional. It's also proved that a gain between two configurations
is either marked provisional or comes from corrected runs alone, and that the booked total leaves
provisional steps out. That provisional runs don't touch the scatter is only tested.

**A gain smaller than the scatter between repeats is never called real.**
It's proved that a gain or a loss is called real only if it isn't provisional, and is larger than
the season's scatter, each car's own, and that of the comparison's own repeats. With no scatter to
go by, nothing is real. It's also proved that rounding the scatter never shrinks it, and that a sum
is at least as doubtful as each of its parts. Which gaps count as repeats is only tested, against a
plain model.

**Each configuration's parts list is exactly its parent's with the logged changes applied.**
This is proved of every family tree that the page can hold, including one that's been corrected or
opened from a file. So is that no change takes off a part that isn't there, or fits one that is.

It's proved too that the ledger's steps are the lineage of today's car, and that it says "The gains
add up" only when the whole car shows a real gain. The proofs are about calls that return, and
share a few helpers with the code, such as those for a mean and for one car's own scatter. Those
helpers are only tested.

The rest is only tested: the size of each correction and gain, finding combinations, choosing the
whole-car check, the retests' stakes, saving, and all that the screens show.

## What was decided

The brief leaves these open.

- **Drift** is a straight line from one reference run to the next, by run order and not by the
  clock. It never crosses sessions. A run that's struck out keeps its place, and one that's deleted
  doesn't. Sessions stay in the order that they were started, whatever their dates.
- **Scatter** is the root mean square of the gaps between successive corrected repeats, along with
  how far each reference run is off the line between its neighbors. It's a typical gap and not a
  confidence interval, so a narrow "real" gain can still be luck. A tie isn't real.
- **Two cars are compared** directly if one was the other's reference, and otherwise through a
  reference that they share. Two configurations with the same parts aren't pooled.
- **The booked total** includes steps that are within scatter, since they're on the car.
- **The whole-car check** is of the latest adopted configuration that has shared a session with the
  starting car, not counting runs that are struck out. It's provisional until one session has both
  cars between reference runs, or has one there against the other. The first step alone is no check
  on a longer branch. Later steps are reported apart from it.
- **A combination** is a change that settled trials of smaller changes, or of the same change on a
  simpler car, make up exactly. Its shortfall has to beat their scatters, added as squares.
- **A retest's stake** is what reversing the decision was measured to win, plus twice the scatter,
  plus any gain that its adopted combination lost. Each later change adds a quarter to its weight,
  or a half in the same area of the car.
- **Readings** have two decimals, and are from −100,000 to 100,000.
- **One season** is kept at a time. If two tabs save in the same few milliseconds, the browser may
  lose one of the changes.

## The code

- site/src/rules/ has the rules and their claims, and knows nothing of the page. analysis.stet shows
  the order that they run in.
- site/src/state.stet saves the season, and place.stet reads the address.
- site/src/views/ has the screens, each beside its styles and its page tests.

It uses Stet's look, icons, data_table, tree_view, undo, uploads, dialog, toasts, tabs, menus,
tooltips, shortcuts and MultiSelect. It leaves four parts that might have fitted:

- zoomable, since the charts scroll sideways under a fixed axis, and their text keeps its size.
- sortable, since runs are rarely out of order, and a slip of a drag would change their corrections.
- panes, since the two columns of a screen just stack on a phone.
- diff_view, since a parts list is a set and has no lines to compare.
