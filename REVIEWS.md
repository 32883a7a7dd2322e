# Reviews

## 2027-01-09, of commit 51b5468

I tried the page in page tests, and the built site in Chromium.

- **The proved rules.** A separate model of drift, scatter, twins, verdicts and the booked total
  agreed with the page on 200 drawn seasons, before and after a split, across the three measures.
  Each split kept every run, in order.
- **Splits with imports:** renaming, deleting and adding to either half, Undo, exports, a backup
  (whole and cut short), and a split in one tab while another previews a sheet.
- **Odd input:** quotes, formulas, accents, commas in readings, the extreme readings and dates, and
  full storage.
- **Size.** 5,000 runs with 1,500 configurations preview in 3.5 s. No other step took over 2 s.

### Bugs

**1. An import logs runs a second time with no warning, and a gain within scatter becomes real.**

Import this into a new season. The scatter is 0.24, and Vane is +0.23 ± 0.24, Within scatter.

    Session,Date,Parts,Downforce,Drag
    Day 1,2027-01-04,Nose,400.00,100
    Day 1,2027-01-04,Nose; Fin,400.40,100
    Day 1,2027-01-04,Nose; Fin,400.80,100
    Day 1,2027-01-04,Nose,400.00,100
    Day 1,2027-01-04,Nose,400.00,100
    Day 1,2027-01-04,Nose; Vane,400.23,100
    Day 1,2027-01-04,Nose,400.00,100

Then do any one of these.

- a. Split at run 1.05, export the runs as CSV, and Undo the split. Import the export.
- b. Split at run 1.05, export the runs, and import the export into a new season. Import the sheet
  above there too.
- c. In the sheet, change the last three rows' Session to "Day 1 (2)". Import it again.
- d. Split at run 1.05, delete Day 1, and start an empty Day 1 on that date. Import the sheet again.
- e. Correct run 1.02 to 400.39, or delete run 1.03. Rename the session. Import the sheet again.

The right answer is that no run is logged twice, or at least that the preview warns. README.md's
rule is "Importing the same sheet again never logs a run twice". It also said that if a session's
title or date has changed, "the preview warns that they repeat a logged one's runs".

The preview gave no warning in any of them. In a to c it said "3 new runs, 4 already logged", and
afterwards the season had 10 runs, the scatter was 0.20, and Vane was **+0.23 ± 0.20, Real gain**,
on one run counted twice. In d it said "7 new runs", and ended with the same 10 runs and scatter. In
e it said "7 new runs", and logged the whole day again. Renaming alone does get the warning.

**2. Ditto marks in the Note column make a run vanish, and a gain within scatter becomes real.**

Paste this into Import a sheet, in a new season, with a tab for each `→`. Give any title and date.

    Parts→Downforce→Drag→Note
    Nose→400→100→
    Nose; Fin→400.3→100→
    Nose→400→100→New tape
    Nose; Fin→400.5→100→"
    Nose; Fin→399.5→100→"
    Nose→400→100→

The right answer is six runs, with Fin at +0.10 ± 0.73, Within scatter, as it is with the word
"ditto" for each mark. A refusal would do too, as other misplaced quotation marks get, or a warning.
Strict CSV does read the two marks as one cell, but whoever wrote these rows meant six runs.

The preview said "5 new runs", with no warning. The 399.5 run ended up in the note of the run
before it, and Fin was **+0.40 ± 0.20, Real gain**. Paste runs, which has no preview, loses the run
too. A note of `"new tape`, with `gurney 1/2"` two rows below it, lost both of those later rows.

### For the owner to decide

Each of these was seen. They follow README.md or a ticket, or are left open, but could hurt a user.

1. **A killed browser loses work.** I started a season and killed Chromium a second later. It
   reopened on the example, with no warning. Should saves outlast a crash?
2. **Luck often passes as real.** Of 300 parts that did nothing, each run once with noise of 0.10,
   38 were called a real gain and 33 a real loss. With a scatter of 0.00, +0.01 is real. Should a
   gain have to beat more than one scatter?
3. **An export can come back as a different tree.** In the example, make Front wing Mk2 the first
   session's reference. Export the runs, import them into a new season, and adopt Spoon rear wing.
   Launch car is now a child of Front wing Mk2, and the Ledger goes from "The gains don't add up" to
   "The whole car hasn't been checked". Should a first reference that names a Parent still become
   the starting car?
4. **Striking a run out in the sheet does nothing once it's logged.** The preview says "There's
   nothing new", and the run still counts. Should it point out the difference?
5. **Deleted runs come back.** Split at a jump, delete the later half, and import the day's sheet
   again. Its runs go into the first half, and the jump counts as scatter again (1.11, in the split
   ticket's case 1). A deleted last run returns too. The preview only counts them as new.
6. **A closing run that's logged by hand in a first half blocks the day's sheet.** The sheet is
   refused until that run is inserted in it, and the messages only say that rows differ.
7. **Pasting the same runs twice logs them twice,** with no warning. The false repeats shrink the
   scatter, as in bug 1. Should Paste runs warn?
8. **A stray separator can go unnoticed in a short row.** Under `Parts,Downforce,Drag,Run`, the row
   `Nose,400,5,100` is logged with a drag of 5.00. Under `Downforce;Drag;Parts;Note`, the row
   `401;100;Nose; Fin` is a run of the car with just Nose.
9. **When the search for combinations gives up, the Ledger doesn't say so.** A package of 21 parts,
   tried in every pair and one triple, lost nearly all their gain, and showed "The gains add up".
   With 11 parts, it rightly showed "don't add up". That took 211 trials, so it's unlikely.
