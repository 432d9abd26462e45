# Reviews

## January 8, 2027, at 6f965af

Two bugs were found. Both are about keeping a log, and neither is in the estimates or the wording.

Unless a case says otherwise, the office has 200 a day from Oct 1, 2026, with 80, 160 and 192 in after one, two and three days. Each morning has the 21 dates before it.

### What was tried

All of it was on the built site, in Chromium.

- A separate model of "How it decides", against the downloaded table and the headline's fall, on 400 mornings of 40 random logs. They had closed days, silences, skipped mornings, corrections, slips and counts up to the limit, and half went through a backup first. Nothing differed.
- Odd imports and pastes, half-typed and impossible closure dates, a form held overnight, a name with markup in the downloaded chart, and paging the table while moving the slider.
- Two tabs: one frozen, one brought back by the Back button, both saving at once, and one whose save failed.
- A 5 MB log. It imports in 2 s, and a slider step, a keystroke and a save each take under a second.

### Bugs

**1. After a save fails in one tab, that tab later erases what another tab has saved.**

- Input:
  1. Open a log that ends on Jan 7 in tab A, and fill the browser's storage. (DevTools' `Storage.overrideQuotaForOrigin` with a size of 1 does it, after about 30 s.)
  2. On Jan 8, save 81 for Jan 7. The page says both "Added 1 figure to the log" and "Your changes couldn't be saved on this device". Dismiss that, and free the storage.
  3. Open tab B, which has no Jan 8. Save 80 for Jan 7 and 160 for Jan 6. They're still there after a reload.
  4. On Jan 9, save 82 for Jan 8 in tab A. Renaming the log there does the same.
- Right answer: B's two figures stay in the log, or A's save is refused. SPEC.md says "The page keeps every version", and B's save had succeeded.
- What it did: A never showed B's figures, and step 4 erased them from both tabs, with no warning. The backup's only row for Jan 8 is `2027-01-08,2027-01-07,81`. So the view of a past morning changed too.

**2. The page refuses its own backup once that's over 5 MB.**

- Input: an office that republishes every date each morning, from May 1, 2025 to the morning of Jan 7, 2027. That's 190,036 rows, or 4,940,339 bytes with LF line ends, and it imports. Choose "Download a backup (CSV)", and give that file to "Import a file…".
- Right answer: the log is restored. README.md says "Importing a backup restores the view of every morning", and tells the desk to rely on backups.
- What it did: the backup is 5,130,376 bytes, and the import says "That file is over 5 MB. Keep just the recent dates from each morning." Following that advice loses versions. Nothing warns when the backup is made, or as daily saves take a log past the limit. Pasting the file's text into "Rows of CSV" does restore it, in 13 s, but nothing says so.

### For the owner to decide

These follow README.md's rules or aren't covered by them, and could still hurt. The view is that of Nov 30, unless a case says otherwise.

Not under "Limits" in README.md:

- **A date that's stuck at 0 is called firm.** Nov 27 stays at 0 while the other dates move. The headline is "The count fell 14%", and the date is "down 100%". Stuck at 1, it's held back as stalled.
- **A new log can call a fall before it has seen one revision.** The first morning is Nov 16, with complete figures for the 21 dates before it. Each later date comes in at 100, and won't be revised until a fortnightly update. On Nov 27, all are firm and the headline is "The count fell 30%".
- **One missing date hides a real fall.** The count halves from Nov 20, and Nov 18 is never entered. The headline is "The recent dip is probably only reporting delay", and the trend "shows no clear change", for weeks that end on Nov 17. Nothing names the missing date. With Nov 18 entered, it's "The count fell 46%".
- **An extra digit gives a "down".** Nov 16 is typed as 2,000. The page holds that date back from the trend, but calls it "up 900%", and Nov 23 "down 90%".
- **One save with the device's date a year ahead locks the log for that year,** once Undo has gone. Every later save is refused, and so is the backup, until its row is removed by hand.
- **An import takes rows that differ only in another column as corrections.** With a `county` column, 100 for county A and 7 for county B give a count of 7, with no warning.
- **Two tabs that save within about a tenth of a second lose the first save,** though both say "Added 1 figure". At 160 ms apart, both were kept.

Under "Limits" or the open question, and seen again:

- **False falls.** An unmarked closure that begins while the desk is away gave "The count fell 31%", with a firm 0 for Nov 27. At an office that reports each day all at once, 20 typed as a first figure gave "The count fell 13%".
- **Very late growth.** If every date gets its second half after 40 days, the newest dates are "Firm" at 100, and Oct 22–25 are "down 50%".
- **Progress on closed days.** Nov 26–29 are marked closed, but reports go on. On Dec 1, Nov 26 is complete at 200, and its estimate and whole range are 500.
- **"On the week" for a steady count.** The newest firm date is "down 4%" every morning, and the empty cells after it give no reason. If Nov 16 was checked only once, Nov 23 is "up 150%".

## January 8, 2027, at a1fc54f

Five more bugs were found. The code is as it was for the review above, whose two bugs are still open and weren't tried again.

The office is the same as above, and today is Nov 30, 2026.

### What was tried

All of it was on the built site, in Chromium, with its own clipboard, file drops and touch events.

- A desk that comes back after three weeks, or after a year, and an office that lists only weekdays.
- Pastes with a total, a wrong year or a picture beside the text, and two files dropped at once.
- A second tap on phones of several sizes, tooltips while the morning changes, forced colors, and odd names in downloads.
- Storage that's cleared under an open tab, or that won't open.
- These all worked: a save followed at once by a reload, a browser killed 0.3 s after a save, a change of time zone in an open tab, a menu of 26 logs, and a slider of 332 mornings.

### Bugs

**1. After a gap in the log, a pasted column is saved to the wrong dates, and some dates can't be typed at all.**

- Input:
  1. The log ends on the morning of Nov 9, and the desk comes back on Nov 30. The count has been 250 since Nov 9.
  2. Paste the bulletin's 21 counts in the first field, newest first: 100, 200, 240 and then 250 for the other 18. The page says "There are more figures than rows."
  3. Press "Add an earlier week", paste again, and save.
- Right answer: the last seven counts go to Nov 9–15, or the paste is refused. README.md says to "paste a column of them (newest first)", and the button should bring up the week that's missing.
- What it did: the form goes from Nov 16 straight to Nov 8, below the rows that are in sight, and the button adds Oct 31–Nov 6. So the counts of Nov 9–15 were saved to Nov 2–8, with remarks such as "+50" and no warning. Nov 4–8 are then "Firm" at 250 and "up 25%", though they had 200. Nov 9–15 have no figures, and no press of the button brings them up. Pasting lines with dates does work.
- One old date that isn't firm is enough. If Oct 5 was entered only once, the row after Nov 16 is Oct 5, and the button adds Sep 28–Oct 4.

**2. Last year's fall is announced as if it were this year's.**

- Input: a log for a storm season runs from Oct 1, 2025 to the morning of Nov 25, 2025, and its count halves from Nov 16. The desk takes it up again on Nov 30, 2026, when the count is 300 a day, and saves 120 for Nov 29.
- Right answer: the page says that the fall was in 2025, or doesn't announce it. Under a dateline in 2026, "the week to Nov 22" is last week, for which the log has no figures.
- What it did: under "as of Monday, Nov 30, 2026", the page and the downloaded chart are headed "The count fell 50% in the week to Nov 22". The note says "Figures are firm through Nov 22", and the table has "Sun, Nov 29" just above "Mon, Nov 24". "2025" appears nowhere on the page or in the chart's file.
- With all 14 of the form's dates entered, the headline changes. But the note still says "On firm days the count fell 50%: 1,400 for Nov 9–15, then 696 for Nov 16–22", though this year's Nov 16–22 are in the log with 2,100.

**3. A total under pasted dates is saved as another date's count.**

- Input: the log is up to Nov 29. Paste a spreadsheet's seven rows for Nov 29 back to Nov 23, each a date, a tab and a count, with the sum below them. The sum's date cell is empty, so its line is a tab and `1,232`. Save.
- Right answer: the paste is refused, or only the seven dates change. README.md offers a column of counts or lines with dates, and nothing in this paste names Nov 22.
- What it did: Nov 22 went from 200 to 1,232, and stopped being firm. Its row does say "Far above what was expected", but under ten dates or more that row is out of sight, and the save asks nothing.

**4. Of two files that are dropped together, one is left out without a word.**

- Input: open "Import past figures…", and drop oct.csv and nov.csv on it at once. They have the mornings of October and of November.
- Right answer: both are imported, or the page says that it takes one file.
- What it did: the dialog closed as it does on success, and the log ends on Oct 31. November can't be added afterward, since an import is never merged.

**5. During a replay, a bar's tooltip keeps an earlier morning's figure.**

- Input: press Replay, and rest the pointer on the bar of Oct 1 as it starts.
- Right answer: the tooltip follows the morning, or goes. On Oct 22, it's "200 reported, firm".
- What it did: on Oct 22, it still said "Thu, Oct 1: 80 reported, not firm".

### For the owner to decide

None of these is under "Limits" in README.md.

- **An office that lists only weekdays never gets a trend,** even with weekends marked closed. Its count halves from Nov 16, and the headline is "The incomplete days show no dip". The note says only that it takes 14 firm days in a row.
- **A second tap on a phone can lose work.** At 375 × 553, "Undo" appears where "Save the figures" was, so a second tap takes the figures back, and the form is then blank. At 390 × 664, "Delete" appears over part of "Delete this log…", so a second tap deletes the log for good. Both happened with 0.45 s between the taps, and neither with 0.3 s.
- **The chart cuts off a wide range, and doesn't show that it has.** If Sundays have only 10 in after a day, Nov 27's likely range on Nov 28 is 200–1,600. The page and the downloaded chart both end it exactly on the line for 400.
- **A pasted date with last year's number is taken.** On Jan 5, 2027, `2026-01-04 80` goes to a new last row, "Sun, Jan 4", with no year and no remark. "Mon, Jan 4" stays blank, and the save is accepted.
- **If the browser's storage won't open, the logs just seem to be gone.** The page shows the sample, and doesn't say that anything failed. This was seen by making `indexedDB.open` throw.
- **An import drops the closed days of a log that has no figures.** Save a first figure, mark weekends closed, press Undo, and import old bulletins. The weekends outlast the Undo, but not the import.
- **With forced colors, the three panels draw no reported counts,** only the estimates' dashed boxes. The numbers and the main chart are still there.
- **A control character in a log's name,** such as U+000B, makes the downloaded chart invalid XML.
