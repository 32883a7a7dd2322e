# Reviews

Bugs 1 to 5 have been fixed since. README.md lists what's left under Known limits.

## 2027-01-09, of commit 51b5468

I tried the page in page tests, and the built site in Chromium.

- **The proved rules.** A separate model of drift, scatter, twins, verdicts and the booked total
  agreed with the page on 200 drawn seasons, before and after a split, across the three measures.
  Each split kept every run, in order.
- **Splits with imports:** renaming, deleting and adding to either half, Undo, exports, a backup
  (whole and cut short), and a split in one tab while another previews a sheet.
- **Odd input:** quotes, formulas, accents, commas in readings, the extreme readings and dates, and
  full storage.
- **Size.** 5,000 runs with 1,500 configurations preview in 3.5 s. No other step took over 2 s.

### Bugs

**1. An import logs runs a second time with no warning, and a gain within scatter becomes real.**

Import this into a new season. The scatter is 0.24, and Vane is +0.23 ± 0.24, Within scatter.

    Session,Date,Parts,Downforce,Drag
    Day 1,2027-01-04,Nose,400.00,100
    Day 1,2027-01-04,Nose; Fin,400.40,100
    Day 1,2027-01-04,Nose; Fin,400.80,100
    Day 1,2027-01-04,Nose,400.00,100
    Day 1,2027-01-04,Nose,400.00,100
    Day 1,2027-01-04,Nose; Vane,400.23,100
    Day 1,2027-01-04,Nose,400.00,100

Then do any one of these.

- a. Split at run 1.05, export the runs as CSV, and Undo the split. Import the export.
- b. Split at run 1.05, export the runs, and import the export into a new season. Import the sheet
  above there too.
- c. In the sheet, change the last three rows' Session to "Day 1 (2)". Import it again.
- d. Split at run 1.05, delete Day 1, and start an empty Day 1 on that date. Import the sheet again.
- e. Correct run 1.02 to 400.39, or delete run 1.03. Rename the session. Import the sheet again.

The right answer is that no run is logged twice, or at least that the preview warns. README.md's
rule is "Importing the same sheet again never logs a run twice". It also said that if a session's
title or date has changed, "the preview warns that they repeat a logged one's runs".

The preview gave no warning in any of them. In a to c it said "3 new runs, 4 already logged", and
afterwards the season had 10 runs, the scatter was 0.20, and Vane was **+0.23 ± 0.20, Real gain**,
on one run counted twice. In d it said "7 new runs", and ended with the same 10 runs and scatter. In
e it said "7 new runs", and logged the whole day again. Renaming alone does get the warning.

**2. Ditto marks in the Note column make a run vanish, and a gain within scatter becomes real.**

Paste this into Import a sheet, in a new season, with a tab for each `→`. Give any title and date.

    Parts→Downforce→Drag→Note
    Nose→400→100→
    Nose; Fin→400.3→100→
    Nose→400→100→New tape
    Nose; Fin→400.5→100→"
    Nose; Fin→399.5→100→"
    Nose→400→100→

The right answer is six runs, with Fin at +0.10 ± 0.73, Within scatter, as it is with the word
"ditto" for each mark. A refusal would do too, as other misplaced quotation marks get, or a warning.
Strict CSV does read the two marks as one cell, but whoever wrote these rows meant six runs.

The preview said "5 new runs", with no warning. The 399.5 run ended up in the note of the run
before it, and Fin was **+0.40 ± 0.20, Real gain**. Paste runs, which has no preview, loses the run
too. A note of `"new tape`, with `gurney 1/2"` two rows below it, lost both of those later rows.

### For the owner to decide

Each of these was seen. They follow README.md or a ticket, or are left open, but could hurt a user.

1. **A killed browser loses work.** I started a season and killed Chromium a second later. It
   reopened on the example, with no warning. Should saves outlast a crash?
2. **Luck often passes as real.** Of 300 parts that did nothing, each run once with noise of 0.10,
   38 were called a real gain and 33 a real loss. With a scatter of 0.00, +0.01 is real. Should a
   gain have to beat more than one scatter?
3. **An export can come back as a different tree.** In the example, make Front wing Mk2 the first
   session's reference. Export the runs, import them into a new season, and adopt Spoon rear wing.
   Launch car is now a child of Front wing Mk2, and the Ledger goes from "The gains don't add up" to
   "The whole car hasn't been checked". Should a first reference that names a Parent still become
   the starting car?
4. **Striking a run out in the sheet does nothing once it's logged.** The preview says "There's
   nothing new", and the run still counts. Should it point out the difference?
5. **Deleted runs come back.** Split at a jump, delete the later half, and import the day's sheet
   again. Its runs go into the first half, and the jump counts as scatter again (1.11, in the split
   ticket's case 1). A deleted last run returns too. The preview only counts them as new.
6. **A closing run that's logged by hand in a first half blocks the day's sheet.** The sheet is
   refused until that run is inserted in it, and the messages only say that rows differ.
7. **Pasting the same runs twice logs them twice,** with no warning. The false repeats shrink the
   scatter, as in bug 1. Should Paste runs warn?
8. **A stray separator can go unnoticed in a short row.** Under `Parts,Downforce,Drag,Run`, the row
   `Nose,400,5,100` is logged with a drag of 5.00. Under `Downforce;Drag;Parts;Note`, the row
   `401;100;Nose; Fin` is a run of the car with just Nose.
9. **When the search for combinations gives up, the Ledger doesn't say so.** A package of 21 parts,
   tried in every pair and one triple, lost nearly all their gain, and showed "The gains add up".
   With 11 parts, it rightly showed "don't add up". That took 211 trials, so it's unlikely.

## 2027-01-09, a second review, of commit ca7ccc2

I looked where the review above didn't, in the built site in Chromium. The numbers go on from its.

- **Combinations, promises and retests,** on small seasons with known answers: swaps, packages that
  are taken apart, and parts that come off and go back on. All five bugs are here.
- **Forms.** Typed readings in English and German, double clicks, Ctrl+Z in a field and behind a
  dialog, long names in other scripts, and dates in far time zones were all sound.
- **6,000 random clicks and entries** gave no panic, and the season reopened each time.
- **Size.** With 150 adopted steps, 1,200 configurations and 3,750 runs, no step took half a second.

Each case starts from a new season, unless it says otherwise, and is judged by downforce. Base is the
starting car. "X tried on R at g" is a session with reference R and four runs: R 400.00,
X 399.95 + g, X 400.05 + g and R 400.00, each with a drag of 100.00.

### Bugs

**3. A package with a part's third version loses most of its gain, and "The gains add up".**

Base has the parts Nose and W1.

| Configuration | Built on | Change | Tried on its parent at |
|-|-|-|-|
| W2 | Base | takes off W1, fits W2 | +1.00 |
| W3 | W2 | takes off W2, fits W3 | +1.00 |
| Fin | Base | fits Fin | +1.00 |
| Pack | Base | borrows W2, W3 and Fin, so takes off W1 and fits W3 and Fin | +1.20 |

Adopt Pack. The right answer is "The gains don't add up", with +3.00 promised, and Pack lost in
combination by 1.80. SPEC.md says that the page exposes such gains, and README.md that a combination
is a change that settled trials of smaller changes make up exactly. These three do, and the page's
own Borrow made Pack from them. It gives that answer if W2 and W3 are plain fits and not swaps.

The Ledger said **"The gains add up"**, with +1.20 promised. Combinations said "Nothing has been
combined yet", and Retests "No decision is in doubt". Importing the same cars gave the same.

**4. A part that comes off and goes back on is promised twice, and "The gains don't add up".**

| Configuration | Built on | Change | Tried on its parent at |
|-|-|-|-|
| Fin | Base | fits Fin | +1.00 |
| Vane | Fin | fits Vane | +1.00 |
| No fin | Vane | takes off Fin | −0.20 |
| Fin again | No fin | fits Fin | +0.20 |

Also try Vane on Base at +2.00, and Fin again on Base at +2.00. Add Fin again by hand, since it's
Vane's twin. With Vane adopted, the Ledger says "The gains add up", with +2.00 promised and +2.00
measured. Now adopt Fin again, which is the same car.

The right answer is the same. How it works says that "Promised is what the adopted parts gained when
they were first tried". That's one fin and one vane at +1.00 each, and the car has all of it.

The Ledger said **"The gains don't add up"**, with **+2.80 promised** and +2.00 ± 0.10 measured, and
that 0.80 "is missing from the whole car".

**5. A package that's a real gain is shown as a loss once each of its parts has been taken off.**

Pack is built on Base, fits Fin and Vane, and is tried on Base at +1.00. No fin and No vane are built
on Pack, each takes off one part, and each is tried on Pack at −0.10. Adopt Pack.

Wherever the page says what Pack gave or is worth on Base, the right figure is +1.00, as measured.

Under Gains that vanished, the Ledger said "Pack: **Promised −0.20, gave −1.00**", on the same screen
as its booked +1.00. Its card in Combinations said "**Still worth, on Base −1.00**", with a red bar.
With Pack at +2.00 and each removal at −1.00, the card said "Adds up" and "Still worth, on Base
−2.00". Someone who went by the card would take a good package off the car.

**6. Retests drops an old decision when a package loses one of its parts.**

| Configuration | Built on | Change | Tried on its parent at |
|-|-|-|-|
| Flap | Base | fits Flap | +1.00 |
| Pack | Base | fits Fin and Vane | +2.00 |
| No fin | Pack | takes off Fin | +0.50 |

Adopt Pack, and Retests lists Flap as "Left off despite a real gain". Now adopt No fin.

Flap should still be listed, with 1.20 at stake. It was tried only on Base, and today's car has a
vane that Base hasn't. The screen says that it's a retest on today's car that takes one off the list.

Retests said **"No decision is in doubt"**, and the Ledger "No old decision is in doubt".

**7. Retests says that a configuration was adopted when it never was, and counts it as a change.**

In the example season, add a configuration on Launch car that borrows Undercut sidepod and Mirror
vane. Don't run it or adopt it. Retests should stay as it was: the car hasn't changed, and both
parts were measured before they were adopted.

It listed the new configuration fifth, as **"Adopted without being measured"**. Edge wing went from
"7 changes to the car since" to 8, and from 1.68 to 1.82. Nose cape and Floor fences rose too.

It happens with measured cars as well. In bug 6's family, try Pack at −1.00 and No fin at −0.50, and
adopt only Flap. Retests and the Ledger named No fin as "Adopted at a real loss".

### For the owner to decide

Each of these was seen too.

10. **One untried part hides a whole package's loss.** Fin and Vane are each tried on Base at +1.00.
    A package of both and a new bracket is tried at +0.30, and adopted. The Ledger says "The gains
    add up", and Combinations is empty. Should it say that the package couldn't be checked?
11. **The losing version of a part is never named for a retest.** W2 and W3 each replace W1, at
    +1.50 and +1.00. Adopt W3, and then a fin on it. Retests says "No decision is in doubt", though
    the better wing was left off. Should rivals for one place be set against each other?
12. **A part that has been taken off still counts as promised.** Fin gives +1.00 on Base, and 0.00
    on Vane. Adopt it on Vane, then adopt taking it off, and check that car. The Ledger still says
    that 1.00 is missing, and Gains that vanished lists that 1.00 twice.
13. **Changing Built on rewrites cars that have been run, with no warning.** In the example, move
    Mirror vane to Floor package. Today's car, which has been run, loses its undercut sidepod. The
    dialog shows only Mirror vane's own list. Should it name the other cars that change?
14. **The Fit box can take a different part from the one typed.** With Big fin and Fin both known,
    typing Fin and Enter fits Big fin. "Wing 1" and Enter fits Wing 12, though Tab keeps Wing 1.
    "Flap 2,5 mm" becomes two parts. The dialog does show the result before it's saved.
