# Reviews

## January 8, 2027, at 6f965af

Two bugs were found. Both are about keeping a log, and neither is in the estimates or the wording.

Unless a case says otherwise, the office has 200 a day from Oct 1, 2026, with 80, 160 and 192 in after one, two and three days. Each morning has the 21 dates before it.

### What was tried

All of it was on the built site, in Chromium.

- A separate model of "How it decides", against the downloaded table and the headline's fall, on 400 mornings of 40 random logs. They had closed days, silences, skipped mornings, corrections, slips and counts up to the limit, and half went through a backup first. Nothing differed.
- Odd imports and pastes, half-typed and impossible closure dates, a form held overnight, a name with markup in the downloaded chart, and paging the table while moving the slider.
- Two tabs: one frozen, one brought back by the Back button, both saving at once, and one whose save failed.
- A 5 MB log. It imports in 2 s, and a slider step, a keystroke and a save each take under a second.

### Bugs

**1. After a save fails in one tab, that tab later erases what another tab has saved.**

- Input:
  1. Open a log that ends on Jan 7 in tab A, and fill the browser's storage. (DevTools' `Storage.overrideQuotaForOrigin` with a size of 1 does it, after about 30 s.)
  2. On Jan 8, save 81 for Jan 7. The page says both "Added 1 figure to the log" and "Your changes couldn't be saved on this device". Dismiss that, and free the storage.
  3. Open tab B, which has no Jan 8. Save 80 for Jan 7 and 160 for Jan 6. They're still there after a reload.
  4. On Jan 9, save 82 for Jan 8 in tab A. Renaming the log there does the same.
- Right answer: B's two figures stay in the log, or A's save is refused. SPEC.md says "The page keeps every version", and B's save had succeeded.
- What it did: A never showed B's figures, and step 4 erased them from both tabs, with no warning. The backup's only row for Jan 8 is `2027-01-08,2027-01-07,81`. So the view of a past morning changed too.

**2. The page refuses its own backup once that's over 5 MB.**

- Input: an office that republishes every date each morning, from May 1, 2025 to the morning of Jan 7, 2027. That's 190,036 rows, or 4,940,339 bytes with LF line ends, and it imports. Choose "Download a backup (CSV)", and give that file to "Import a file…".
- Right answer: the log is restored. README.md says "Importing a backup restores the view of every morning", and tells the desk to rely on backups.
- What it did: the backup is 5,130,376 bytes, and the import says "That file is over 5 MB. Keep just the recent dates from each morning." Following that advice loses versions. Nothing warns when the backup is made, or as daily saves take a log past the limit. Pasting the file's text into "Rows of CSV" does restore it, in 13 s, but nothing says so.

### For the owner to decide

These follow README.md's rules or aren't covered by them, and could still hurt. The view is that of Nov 30, unless a case says otherwise.

Not under "Limits" in README.md:

- **A date that's stuck at 0 is called firm.** Nov 27 stays at 0 while the other dates move. The headline is "The count fell 14%", and the date is "down 100%". Stuck at 1, it's held back as stalled.
- **A new log can call a fall before it has seen one revision.** The first morning is Nov 16, with complete figures for the 21 dates before it. Each later date comes in at 100, and won't be revised until a fortnightly update. On Nov 27, all are firm and the headline is "The count fell 30%".
- **One missing date hides a real fall.** The count halves from Nov 20, and Nov 18 is never entered. The headline is "The recent dip is probably only reporting delay", and the trend "shows no clear change", for weeks that end on Nov 17. Nothing names the missing date. With Nov 18 entered, it's "The count fell 46%".
- **An extra digit gives a "down".** Nov 16 is typed as 2,000. The page holds that date back from the trend, but calls it "up 900%", and Nov 23 "down 90%".
- **One save with the device's date a year ahead locks the log for that year,** once Undo has gone. Every later save is refused, and so is the backup, until its row is removed by hand.
- **An import takes rows that differ only in another column as corrections.** With a `county` column, 100 for county A and 7 for county B give a count of 7, with no warning.
- **Two tabs that save within about a tenth of a second lose the first save,** though both say "Added 1 figure". At 160 ms apart, both were kept.

Under "Limits" or the open question, and seen again:

- **False falls.** An unmarked closure that begins while the desk is away gave "The count fell 31%", with a firm 0 for Nov 27. At an office that reports each day all at once, 20 typed as a first figure gave "The count fell 13%".
- **Very late growth.** If every date gets its second half after 40 days, the newest dates are "Firm" at 100, and Oct 22–25 are "down 50%".
- **Progress on closed days.** Nov 26–29 are marked closed, but reports go on. On Dec 1, Nov 26 is complete at 200, and its estimate and whole range are 500.
- **"On the week" for a steady count.** The newest firm date is "down 4%" every morning, and the empty cells after it give no reason. If Nov 16 was checked only once, Nov 23 is "up 150%".
