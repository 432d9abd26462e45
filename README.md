# Late Reports Tracker

Officials often keep revising a daily count upward, so a chart of it always sags at the end. This page is a newsroom's log of such a count. It learns how late the figures arrive, estimates where the incomplete days will settle, and says which recent dips are probably only delay. It calls a day **firm** once nearly all of its reports should be in, and only firm days can show a rise or a fall.

It has no server, and keeps your logs in the browser. It's written in Stet, whose pages are experimental, and has been tried only in Chromium.

    stet run --watch    # serves it at http://127.0.0.1:8080
    stet release        # writes the site to site/dist

## A morning's work

The page opens on a made-up sample that ends yesterday, so this example gives the same result on any date.

1. Press **Enter today's figures**. The form lists the recent dates, newest first.
2. Press **Fill in the sample's bulletin**, which stands in for typing the office's latest counts.
3. Press **Save the figures**.

The headline says "The recent dip is probably only reporting delay". The note beside the chart says that figures are firm through the date six days ago, and that "The last seven firm days averaged 200." Yesterday looks far below that, but its row in "Day by day" shows that it should end up higher:

| Reported | Estimate | Likely range | Status |
|-|-|-|-|
| 64 | ≈ 269 | 217–328 | Probably delay |

Pick a bar to see every version of that day. Press **Replay**, or drag the slider, to see the chart as it looked on each past morning. For any morning, you can copy the note, download the chart as SVG, and download the table as CSV.

### A log of your own

1. Choose **Start a new log…** under **Logs**, and name it.
2. Each morning, enter the latest count for every date in the form. You can type them, paste a column of them (newest first), or paste lines such as `2027-01-04 97`. Enter the unchanged dates too, since that's how the page sees figures settle. A blank means "not checked", so type 0 for a day with none.
3. If the office shuts at weekends or for holidays, say so in **Closed days…**, which is under **Logs** once the log has figures.
4. Download a backup from **Logs** now and then.

At first the headline says "Still learning how late these figures arrive". Estimates begin after about two weeks, or longer for a slow office. To skip the wait, choose **Import past figures…** and give it old bulletins as CSV, with the columns `morning,date,count`.

## How it decides

- **Age.** A figure's age is the number of open days from its date up to the day before its morning, both included. Spans of age are in open days, and so is how far back the form lists dates. Silence, the trend's weeks and "On the week" go by calendar days.
- **Silent mornings.** A morning with figures is silent if none of them differs from that date's figure before that morning. A new date entered as 0 is no difference, and only the last version of a corrected figure counts.
- **Mornings that are set aside.** A silent morning is set aside if it's at most 14 days after the last one that wasn't silent. Later ones count, so that a count which has really stopped is believed in the end, and so do any before a log's first change. The rules below treat a morning that's set aside as if nobody had checked. It keeps its place on the slider, in a day's versions, under "Last checked" and in the backup, and its note says when a figure last changed. A date that was entered only on such mornings shows as 0 reported.
- **Waiting dates.** A closed date waits until it has a figure of age 1 or more. Until then its status is "Office closed".
- **What's learned from.** If several of a date's figures have one age, the page learns from the last. It never learns from a closed date's figures of age 0, or from a date whose count is still 0.
- **Settling.** The settling age is the first, up to 120 days, from which seven dates have been seen to stop growing, over at least three more days. Of the latest 35 dates that were followed for that long, four in five must have moved by at most 2%. Only the odd one may have had under 95% in: none until 21 have been seen at that age, then one, and two at 35. Until there's such an age, no day is firm or estimated.
- **Shares.** For each younger age, the page ranks the shares of their totals that the latest 28 days to reach the settling age had in. Leaving out one in 14 at each end, it takes the slow, middle and fast shares. An age has none if fewer than seven days were seen at it. From the settling age on, each share is 100%.
- **Firm days.** A day is firm if the slow share for its last figure's age is at least 95%, unless it's waiting or is held back for one of three reasons. Those are judged from each morning's last version to the next, even between figures of one age.
  - It has *just jumped* if its previous figure's share was over five points below the slow one.
  - It has *stalled* if its count is above 0, and is where it was at an age when fast days had under 80% in. That ends a week past the settling age.
  - It has *just been cut* if its last figure is under 95% of the previous one, however old it is. The lower figure is still its reported count, and is still learned from.
- **Estimates.** A day that's too young to be firm has an estimate if it isn't waiting, and its count and the middle share are both above 0. The estimate is the count divided by the middle share, and the fast and slow shares give the likely range, all to the nearest whole number. If the slow share is 0, the lowest share above 0 takes its place, so the range doesn't allow for the slowest days. A date that was entered only on mornings that are set aside is neither firm nor estimated, though it can be a dip.
- **Dips.** A day after the last firm one is a dip if it's more than a tenth below the average of the last seven firm days. It's "probably delay" if its estimate isn't that low, and otherwise "too early to call". If those seven have both open and closed days, each date is set against the average of its own kind, which the chart's line follows. A waiting date that's a dip counts as delay for the headline, and the note says that the office was closed.
- **The trend** compares the reported totals of the two halves of the latest 14 firm days in a row. It's a rise or a fall if the change is at least a tenth, and too large to put down to chance, which means over twice the square root of the two totals' sum.
- **The headline** gives the trend's fall if its later week ends on the last firm day, as in "The count fell 50% in the week to Dec 2". Otherwise it's about the dips.
- **On the week** sets a date's reported count against that of seven days before, whether either is open or closed, as "up 12%", "down 8%" or "level". That's the gap as a share of the earlier count, to the nearest whole number, with a half rounded up. Both dates have to be firm, and the earlier count above 0. Otherwise the cell is empty, with no reason given. The column sorts as numbers do, with "down" below 0 and empty cells last. A day's panel gives any comparison in a sentence, and the downloaded table has it in its last column, `change_on_week`, as 12, -8, 0 or nothing.
- **Years.** Except on the chart's axis, a date that's over 300 days before the morning in view has its year, as in "Nov 22, 2025". In the form, that's counted from today. A span goes by its first date, as in "Nov 9–15, 2025" or "Dec 29, 2025–Jan 4, 2026".

## How a log is kept

- **Saving.** Figures always go in today's morning, and are refused if the log has a later one. Undo removes only the last save of figures. It's refused if another has followed it, it's from before today, or the log has a later morning.
- **Pasting.** A count goes to the date on its line. In a column without dates, each goes to the day before that of the line above, starting from the field that it's pasted in. A line such as `2027-01-04,97,120` is refused, since it could be one count or two. So is a count with no date among lines that have one, such as a total. A paste that's refused changes nothing.
- **Gaps in the form.** The form can skip dates, as it does after the desk has been away. A column that would cross such a date is refused, and the first is named. **Add an earlier week** adds the newest seven dates before today that the form lacks.
- **Unsaved figures** stay in their log's form while the tab is open, and the browser asks before you leave. If a form has held figures since an earlier day, without being saved or wholly blank in between, saving it first asks whether they're still the latest. **Save as today's** saves them, and **Keep editing** or Escape saves nothing. A form that would be refused anyway is refused without asking.
- **Closed days** are the weekdays that are always closed, and closures, which may be past or future and may overlap. The form refuses all seven weekdays, and a closure that lacks a date, ends before it starts or lasts over 60 days. It also refuses a save when the device's date is before the log's last morning. A closure with neither date is dropped, and so is an exact repeat. If another tab changes the closed days, the open form starts over from those.
- **A change of closed days** applies to all dates, but only in the views of today and later mornings. It puts today on the slider, unless it changes nothing. If today has no figures, it's neither a check nor a silent morning. The chart shades each closed date on its axis, even one that's yet to come.
- **Imports and backups.** An import takes the file's word for its mornings, so it's never merged into a log that has figures. A backup has a row for each change of the closed days, in a fourth column, `closed_days`. That lists all that are closed from that morning on, as in `Saturday Sunday 2026-11-26/2026-11-29`, or says `none`. A log that never had any keeps its three columns.
- **If a save fails,** as when the browser's storage is full, that tab refuses every change to your logs until it's reloaded, and says so. Its backup still downloads, with what wasn't saved. A reload drops that, and shows what other tabs have saved.

## Limits

### Where the rules can mislead

The page expects the office to go on as it has. In the examples, the true count is 200 a day.

- **It assumes that reports make no progress on closed days.** Where they do, and are only published late, estimates just after a closure run high.
- **A closure that isn't marked is missed if nobody checked as it began.** The office shuts on Nov 27, and the desk enters nothing from Nov 26 to 29. Nov 30 isn't silent, since it has the changes of Nov 26, so the headline is "The count fell 45%". One claim added to an old date during a closure does the same. So can an office that slows to a trickle, or a closure of over 14 days.
- **All weekdays have the same shares,** so a slow weekday that isn't marked closed only widens the range. If the desk misses the last morning before that weekday's reports come in, a log under about five weeks old can call a false fall a week or two later. A weekday that's 19 days late or more can be called firm too soon in any log.
- **Very late growth isn't learned.** The page goes by the latest 35 dates, so that it follows an office that changes. If every date gets a second wave of reports 37 days on or later, days are called firm before it, even if the log has seen such waves. Growth that comes after you stop checking a date is never seen.
- **A new log can call a fall before it has seen one revision,** if the office revises only every fortnight or so. Begin the log with old bulletins that show those revisions.
- **A slip is held back only if it's a cut.** At an office that reports each day all at once, 20 typed as a date's first figure is firm that morning, and gives "The count fell 13%". The same goes for a low figure that's above the one before it, such as 41 for 200 after 40.
- **A date that's stuck at 0 is called firm,** and can give "The count fell 14%". Leave it blank until its reports begin.
- **One date that was never entered can hide a real fall,** since the trend needs 14 in a row, and nothing names that date. Enter it, even late.
- **An office that lists only weekdays never gets a trend,** even with weekends marked closed. If it has no counts at weekends, enter 0 for them.
- **"On the week" goes by what's in so far.** A firm date can be "down 3%" only because its last few reports are yet to come. It can be "up" by as little in the same way, if the desk stopped checking the date a week before as soon as that was firm.

### Saving and importing

- **Two tabs that save one log within about a tenth of a second** can lose the first save, though both say that it was added.
- **A save that fails still says that its figures were added,** beside the notice of the failure. Go by the notice.
- **If the browser's storage won't open,** the page shows the sample, and doesn't say that anything failed.
- **One save with the device's date a year ahead blocks every save for that year,** once Undo has gone. Download a backup, remove that morning's rows, and import it.
- **A pasted date with last year's number is accepted.** It gets a row at the foot of the form, with its year, so look there before you save.
- **A second tap on a small phone can land on Undo or Delete,** which appear where the first tap was. That takes the figures back, or deletes the log for good.
- **A file of over 5 MB is refused, even the page's own backup,** and nothing warns that a log has grown so large. Paste the file's text into "Rows of CSV".
- **Of two files that are dropped together, only one is imported,** without a word. Join them first.
- **Rows that differ only in another column, such as a county, are imported as corrections.** Add them up first.
- **An import drops the closed days of a log that has no figures.** Mark them again afterward.

### Drawing

- **The chart cuts off a very wide range,** and doesn't show that it has. The table has the whole range.
- **During a replay, a bar's tooltip keeps an earlier morning's figure.** Pause, and point at the bar again.
- **With forced colors, the three panels draw no bars for reported counts.** Their numbers and the main chart are still there.
- **A control character in a log's name makes the downloaded chart invalid.** Rename the log.

## What's proved, and what's only tested

The promises in bold must always hold. A proof covers every log, and a test only those that it tries. Three gaps apply throughout. It's only tested that the page shows what it has worked out, and that each morning goes by the closed days last saved by then. Nor is it proved that working out a view never stops with an error.

**Every version is kept, a day's reported count is its last, and a backup restores every morning's view.** It's proved that a view has each day entered by then, once and in order, and judges it from its last figure on each morning. A day's panel is given every version, marked as corrected just when another count took its place that morning. The slider is given every morning with figures or a change of closed days, in order. Reading what's typed or imported, saving it, and the backup are only tested. A saved log is checked each time it's read, and is left out if it has mornings out of order, a count out of range, a figure for a date after its morning, or closed days that the form would refuse.

**A past morning's view uses only the figures and closed days saved by then.** It's proved that a later save changes none of that morning's counts, closed days, shares, estimates, firm days, dips or trend, and that the log accepts a save or an Undo just as the rules say. So are the refusals of seven weekdays, and of a backward or overlong closure. "How earlier estimates did" is proved to have the count and estimate that each of the last seven firm days really had on its first morning, if it had an estimate. Its summary is only tested. So is that the forms save what they show to the open log, and that they and Undo go by today's date, even just after midnight.

**A tab whose save has failed never erases what another tab has saved.** This is only tested, with every kind of change after every kind of save that a full storage can refuse.

**A pasted count never goes to another date.** It's proved that a field changes only to what a line has for its date, that a refused paste changes nothing, and which dates "Add an earlier week" picks. It's only tested where a line's date ends, that a sound paste is taken in full, and that the form hands over its own rows.

**Figures begun on an earlier day are never saved unless the editor confirms them.** It's proved that a form keeps the day on which it was begun, until it's wholly blank. So is that a save follows a check of that day or a yes, though that rests on Stet's experimental model of a page. It's only tested that the form which is checked is the one that's saved, and that each change is dated by the clock.

**A closed day never makes a figure older, and a waiting date is never firm or estimated.** Both are proved, with the rules for ages and waiting dates. Which weekday a date is, and which dates the form lists, are only tested.

**A morning that's set aside never makes a day firm, and never changes the shares, an estimate or the trend.** That's proved, and so is which mornings are set aside, and that their dates and counts stay in the view. The dates under "Last checked" and in "No figure has changed since" are only tested, and so is that a morning without figures isn't called silent.

**The shares and the estimates follow their rules.** The rules for learning, settling, shares and estimates are proved. That an estimate comes near the day's real total is only tested, on made-up offices.

**Estimates are always drawn differently from reported counts.** It's proved that each day in the chart gets one solid mark, from zero to its reported count. A day gets other marks just when it has an estimate. Those have another fill and outline, and are never below that count. It's also proved that the table's rows keep the two apart, and that just the closed dates are picked to shade. Which days the chart has room for, the average's line, and all the drawing, on the page and in the downloads, are only tested. For the style sheets, test/estimates_look.py reads Chromium's pixels, in light and dark. Estimates have to be hatched and dashed, or in text italic and in another color. Reported counts have to be solid and upright, and the shading plain and far paler than a count.

**No decline is announced on the strength of days that are still expected to grow substantially, or that have just been cut.**
- The rules for firm days, dips, the trend and a fall's headline are proved, so a day that isn't firm has no effect on the trend. After a fall, the later week would still be the lower if it had only 95% in.
- Some of the wording is proved. The note's trend says "fell" or "rose" just when the trend does, and gives a fall's percentage, totals and weeks. "Figures are firm through" names the last firm day, and the table says "Firm" for just the firm days. The headline says "probably only reporting delay" only if every dip is put down to delay or is waiting.
- All the page's other wording is only tested. That includes the days listed after "except for", the numbers for a rise, and that no other sentence says "fell".
- No proof says that an office will go on as it has. Tests check that a count which halves is said to fall, and that one which isn't falling never is. They try generated delays, marked closed days, one or two weekdays that are up to 14 days late, an unmarked closure of up to 14 days, and a slip that's mended the next morning. In them, the desk enters figures every morning on which the office isn't marked closed.

**"On the week" always comes from two firm counts in that morning's table, and is the same in the table, its download and a day's panel.** It's proved when a date has a comparison, what its percentage is, that it reads "down" just when that's below 0, and that each row has its own. That the three places agree, and how the column sorts, are only tested.

**The headline and the note never name a date over 300 days old without its year.** That's proved for a fall's headline and weeks, and for the date after "Figures are firm through". The compiler checks that only the chart's axis uses the spelling that never has a year. The other dates are only tested.

## The code

In site/src, rules/ has plain functions, state/ has the clock and the saved logs, and views/ draws them. Start at `work_out` in rules/outlook.stet, which turns a log into one morning's view. Claims and tests stand beside their code, and the lemmas that only serve a proof are in rules/proofs/. The tests share the made-up offices in rules/offices.tests, the dates and logs in rules/helpers.tests, and the page's steps in steps.tests.

To check a change, run `stet prove --thorough` and `stet test --thorough --scripts`, which needs Chromium and Python 3.

The page uses Stet's look, icons, data table, dialogs, menus, toasts, tooltips and uploads. It leaves out the data table's editable grid, since the morning's figures are a form: each field stays open with its own remark, a pasted line goes to its date, and all are saved together. The closures are a form in the same way. Stet has no part for charts, so those are drawn here.
