# Late Reports Tracker

A newsroom's log of a daily count that officials keep revising upward. It learns how late the figures arrive, estimates where the incomplete days will settle, and says which recent dips are probably only delay.

It's a web page with no server, written in Stet. Stet's pages are experimental, and this one has been tried only in Chromium.

    stet run --watch    # serves it at http://127.0.0.1:8080
    stet release        # writes the site to site/dist

## Using it

The page opens on a made-up sample. Press **Replay**, or drag the slider, to see the chart as it looked on each past morning. Pick a bar to see every version of that day.

- **Logs** starts a log of your own. Logs are kept in this browser, so download a backup now and then.
- If a save fails, as when the browser's storage is full, that tab refuses every change to your logs until it's reloaded, and says so. Its backup still downloads, with what wasn't saved. A reload drops that, and shows what other tabs have saved.
- Each morning, press **Enter today's figures**. Type the counts, or paste a column of them (newest first), or lines such as `2027-01-04 97`. A line such as `2027-01-04,97,120` is refused, since it could be one count or two. So is a count with no date among lines that have one, such as a total. Enter the unchanged dates too, since that's how the page sees figures settle. A blank means "not checked", so type 0 for a day with none.
- The form can skip dates, as it does after the desk has been away. A column that would cross such a date is refused, and the first is named. **Add an earlier week** adds the newest seven dates before today that the form lacks.
- Figures that you've typed and not saved stay in their log's form while the tab is open, and the browser asks before you leave.
- If a form has held figures since an earlier day, without being saved or wholly blank in between, saving it first asks whether they're still the latest. **Save as today's** puts them in today's morning, and **Keep editing** or Escape saves nothing. A form that would be refused anyway is refused without asking.
- A new log takes about two weeks to start estimating, and longer for a slow office. To skip the wait, import old bulletins as CSV with the columns `morning,date,count`.
- Once a log has figures, **Closed days…** under Logs says when its office is shut. Tick the weekdays that are always closed, and add or remove closures, past or future, which may overlap. It refuses all seven weekdays, a closure that lacks a date, ends before it starts or lasts over 60 days, and a save when the device's date is before the log's last morning. A closure with neither date is dropped, and so is an exact repeat. If another tab changes the closed days, the open form starts over from those.
- A save of closed days applies to all dates, but only in the views of today and later mornings. If it changes something, it puts today on the slider. If today has no figures, it's neither a check nor a silent morning. The chart shades each closed date on its axis, even one that's yet to come.
- The backup has a row for each change of the closed days, in a fourth column, `closed_days`. It lists all that are closed from that morning on, as in `Saturday Sunday 2026-11-26/2026-11-29`, or says `none`. A log that never had any keeps its three columns.
- In "Day by day", **On the week** sets each firm date's count against that of a week before, as "up 12%", "down 8%" or "level". It sorts as numbers do, with "down" below 0 and empty cells last. A day's panel says the same in a sentence, and the downloaded table has it in its last column, `change_on_week`, as 12, -8 or 0.
- Except on the chart's axis, a date that's over 300 days before the morning in view has its year, as in "Nov 22, 2025". In the form, that's counted from today. A span goes by its first date, as in "Nov 9–15, 2025" or "Dec 29, 2025–Jan 4, 2026".
- For any morning, you can copy the note, download the chart as SVG, and download the table as CSV.

## How it decides

- **Age.** A figure's age is the number of open days from its date up to the day before its morning, both included. Every span of age below is in open days, and so is how far back the form lists dates. The 14 days of silence, the trend's weeks and "On the week" go by calendar days.
- **Waiting dates.** A closed date waits until it has a figure of age 1 or more, from a morning that isn't set aside. Until then it isn't firm and has no estimate, and its status is "Office closed".
- **What's learned from.** If several of a date's figures have one age, it's the last of them. A closed date's figures of age 0 are never learned from. Jumps, stalls and sharp cuts are judged from morning to morning, even between figures of one age.
- **Silent mornings.** A morning with figures is silent if none of its figures differs from that date's figure before that morning. A new date entered as 0 is no difference, and only the last version of a corrected figure counts. A silent morning is set aside if it's at most 14 days after the last morning that wasn't silent. Later ones count, so that a count which has really stopped is believed in the end, and so do any before a log's first change.
- **A morning that's set aside** is as if nobody had checked, for the shares, the estimates and which days are firm. A date that was entered only on such mornings shows as 0 reported, isn't firm and has no estimate, though it can be a dip. The morning keeps its place on the slider, in a day's versions, under "Last checked" and in the backup, and its note says when a figure last changed.
- **Settling.** Nothing is firm or estimated until seven dates have been seen to stop growing from some age on, over at least three more days. Of the latest 35 dates that were followed for that long, four in five must have moved by at most 2%. Only the odd one may have had under 95% in: none until 21 have been seen at that age, then one, and two at 35.
- **Shares.** For each younger age, it ranks the shares that the latest 28 settled days had in. A count divided by the middle share is the estimate. The slowest and fastest shares give the likely range, after one in 14 at each end is set aside.
- **Firm.** A day is firm once even slow days had 95% in by its age. A figure's age is counted to the last morning on which it was entered, apart from those set aside. A day is held back if it has just jumped, which means that its previous figure's share was over five points below the slow one. So is a count above 0 that has stalled where it was at an age when fast days had under 80% in, until it's a week past the settling age.
- **Sharp cuts.** A day has just been cut if its last figure is under 95% of its figure on the previous morning when it was entered. Only each morning's last version counts, and mornings that are set aside don't. Such a day isn't firm, however old it is, and has no estimate unless it's too young to be firm anyway. The lower figure is still its reported count, and the shares are still learned from it.
- **Dips.** A day after the last firm one is a dip if it's more than a tenth below the average of the last seven firm days. It's "probably delay" if its estimate isn't that low, and otherwise "too early to call". If those seven have both open and closed days, each date is set against the average of its own kind, which the chart's line follows. A waiting date that's a dip counts as delay for the headline, and the note says that the office was closed.
- **The trend** compares the two halves of the latest 14 firm days in a row. A change has to be at least a tenth, and too large to put down to chance.
- **The headline** gives the trend's fall if its later week ends on the last firm day, as in "The count fell 50% in the week to Dec 2". Otherwise it's about the dips.
- **On the week** compares a date's reported count with that of the date seven days before, whether either is open or closed. The percentage is the gap as a share of the earlier count, to the nearest whole number, with a half rounded up, and 0 is "level". There's no comparison unless both dates are firm and the earlier has a count above 0. Otherwise the cell is empty, in the download too, with no reason given, and the panel has no such sentence.

## Limits

The page expects the office to go on as it has. In these cases it follows the rules above, and can still mislead. In the examples, the true count is always 200 a day.

- **The page assumes that reports make no progress on closed days.** Where they do, and are only published late, estimates just after a closure run high.
- **A closure that isn't marked is missed if nobody checked as it began.** The office shuts on Nov 27, and the desk enters nothing from Nov 26 to 29. Nov 30 isn't silent, since it has the changes of Nov 26, so the headline is "The count fell 45%". One claim added to an old date during a closure does the same. So can an office that slows to a trickle, or a closure of over 14 days.
- **All weekdays have the same shares,** so a slow weekday that isn't marked closed only widens the range. If the desk misses the last morning before that weekday's reports come in, a log under about five weeks old can call a false fall a week or two later. A weekday that's 19 days late or more can be called firm too soon in any log.
- **Very late growth isn't learned.** The page goes by the latest 35 dates, so that it follows an office that changes. If every date gets a second wave of reports 37 days on or later, days are called firm before it, even if the log has seen such waves. Growth that comes after you stop checking a date is never seen.
- **A slip is held back only if it's a cut.** At an office that reports each day all at once, 20 typed as a date's first figure is firm that morning, and gives "The count fell 13%". The same goes for a low figure that's above the one before it, such as 41 for 200 after 40.
- **"On the week" goes by what's in so far.** A firm date can be "down 3%" only because its last few reports are yet to come. It can be "up" by as little in the same way, if the desk stopped checking the date a week before as soon as that was firm.

Apart from those, **two tabs that save one log at the same instant** can lose the first save, though both say that it was added. That takes saves within about a tenth of a second.

## The rules, and how they're checked

The proofs cover what the page works out from a log. "Just when" means always in that case, and never otherwise. Three gaps apply to all the rules below:
- That the page shows what it has worked out is only tested, by reading back its text and measuring its chart.
- That each morning goes by the closed days last saved by then is only tested. The proofs take that choice as given.
- It isn't proved that working out a view never stops with an error.

**Every version is kept, and a day's reported count is its last.**
- Proved: a morning's view has each day that had been entered by then, once and in order, with the last count entered for it. A day's panel is given every version, marked as corrected just when another count took its place that morning. Days are judged from their last figure on each morning. The slider is given every morning on which figures were entered or the closed days changed, in order.
- Only tested: reading what's typed, pasted or imported, saving it in the browser, and the backup.
- Checked at run time: a saved log is read only if its mornings are in order, its counts are in range, no figure is for a date after its morning, and its closed days are ones that the form would accept.

**A tab whose save has failed never erases what another tab has saved.**
- Only tested, through the page: every kind of change after every kind of save that a full storage can refuse, and Undo after a failed save of figures.

**A pasted count goes only to the date on its line or, in a column without dates, to the day before that of the line above.**
- Proved: a paste changes a date's field only to what such a line has, counting back from the field that it's pasted in. A paste that's refused changes nothing. "Add an earlier week" picks just the newest seven dates before today that the form lacks.
- Only tested: where a line's date ends and its count begins, that a sound paste is taken in full, the wording of a refusal, and that the form hands over its own rows.

**The view for a past morning uses only figures entered by then.**
- Proved: figures from later mornings change nothing in a morning's counts, shares, estimates, firm days, dips or trend. Adding figures keeps all the earlier ones, and is refused just when the log already has a later morning. Undo removes only the last save of figures. It's refused just when that save has been followed by another or is from before today, or the log has a later morning.
- Proved: "How earlier estimates did" has the count and the estimate that each day really had on the first morning it was entered. It leaves out none of the last seven firm days that had an estimate then. Its summary sentence is only tested.
- Only tested: the form and Undo go by today's date, even just after midnight. The chart, its axis, the note and the panels of a past morning match those of a log that ended there.
- The form can't backdate a figure. An import takes the file's word for its mornings, so it's never merged into a log that has figures.

**Changing the closed days never changes the view of an earlier morning.**
- Proved: a save of closed days keeps the figures and every earlier change, is refused just when the log has a later morning, and adds nothing if they're the same as before. A later change alters nothing in a morning's closed days, shares, estimates, firm days, dips or trend. "How earlier estimates did" goes by the closed days that each first morning had.
- Proved: a choice of weekdays is refused just when it has all seven. A closure with both its dates is refused just when it ends before it starts or lasts over 60 days.
- Only tested: that the form saves what it shows, to the open log and by today's date, and that a morning without figures isn't called silent.

**A closed day never makes a figure older, and a waiting date is never firm.**
- Proved: each figure's age is its number of open days. Closing more days never raises it, and with none closed it's the number of calendar days.
- Proved: in the view of any morning, a date is waiting just when "How it decides" says so, and is then neither firm nor estimated.
- Only tested: which weekday a date is, a waiting date's status and sentences, and which dates the form lists. Tests also check that an office whose reports move only on its marked open days is never called firm too soon, or said to fall while its count is steady.

**Importing a backup restores the view of every morning.**
- Only tested, on generated logs with corrections, Undo and changes of the closed days, and through the page. A backup of over 5 MB is refused as a file, so paste its text into "Rows of CSV" (see REVIEWS.md).

**Figures begun on an earlier day are never saved unless the editor confirms them.**
- Proved: typing, pasting and "Mark the rest unchanged" all keep the day on which a form was begun, until it's wholly blank. The form saves only after a check that a form wasn't begun on an earlier day, or after a yes to a question. That last proof rests on Stet's experimental model of a page.
- Only tested: that the form which is checked is the one that's saved, that each change is dated by the clock, even just after midnight, and the question's wording.

**The shares and the estimates are as "How it decides" says.**
- Proved: the settling age is the first, up to 120 days, by which the days have held still, and nothing is learned just when there's none. Each younger age has the slow, middle and fast share of the latest 28 settled days, or none if fewer than seven were seen at that age. Both go by each date's last figure of an age, and never by a closed date's of age 0. Dates whose count is still 0 are left out.
- Proved: a day that's too young to be firm has an estimate just when it isn't waiting, its count is above 0 and the middle share for its figure's age is above 0. The estimate and its range are the count divided by that age's shares, to the nearest whole number. If the slow share is 0, the lowest share above 0 takes its place, so the range doesn't allow for the slowest days.
- Only tested, on made-up offices: that an estimate comes near the day's real total.

**Estimates are always drawn differently from reported counts.**
- Proved: each day in the chart gets one solid mark, which runs from zero to its reported count. An estimate gets a mark above that with another fill and outline, and is never below the reported count. A day with no estimate gets no other mark. The table's rows keep reported counts and estimates in separate fields.
- Proved: of the dates on the axis, the chart picks just the closed ones to shade.
- Only tested: that the chart is handed that morning's counts and closed days, which days it has room for, the average's line, turning marks and shading into shapes on the page and in the SVG file, and setting estimates apart in the panels, the table and its CSV.
- Only tested, by test/estimates_look.py: what the style sheets make of them. It opens the sample in Chromium, in light and dark, and reads the pixels and the computed styles. Estimates have to be hatched and dashed in the chart and the panels, and italic and in another color in text. Reported counts have to be solid and upright. The shading of closed dates has to be plain, and far paler than a count.

**No decline is announced on the strength of days that are still expected to grow substantially.**
- Proved: a day is firm just when the learned slow share for its last figure's age is at least 95%, it isn't waiting, and it hasn't just jumped, just been cut or stalled. Below the settling age, that means that at most one in 14 of the days learned from had under 95% in by then. From the settling age on, the share is taken to be 100%. The table says "Firm" for just those days.
- Proved: there's a trend just when there are 14 firm days in a row. Its totals are the reported counts of the latest such days, and a day that isn't firm has no effect on it. It's a fall or a rise just when the change is at least a tenth, and over twice the square root of the two totals' sum. After a fall, the later week would still be the lower if it had only 95% in.
- Proved: the note's trend begins "On firm days the count fell" just when the trend is a fall, and then gives its percentage, totals and weeks. It says that the count rose just when the trend is a rise.
- Proved: which days are dips, and which of those are waiting or are put down to delay. The headline calls the dip "probably only reporting delay" only if all of them are one or the other.
- Proved: "Figures are firm through" names the last firm day. Earlier days may not be firm, and listing those after "except for" is only tested.
- Proved: a date has a change on the week only if it and the date a week before are both firm, and its words begin "down" just when it's below 0.
- Only tested: how months and days are spelled, the table's other statuses, and the rest of the note. That includes the numbers for a rise, the dates that it names as dips, and that no other sentence says "fell".
- No proof says that an office will go on as it has. Tests check that a count which isn't falling is never said to, under generated delays, with one or two weekdays that are up to 14 days late, and when the office shuts for up to 14 days. In those tests, the desk enters figures every morning. They also check that a count which halves is said to fall.

**A day that has just been cut is never firm, so it never counts toward a rise or a fall.**
- Proved: in the view of any morning, no firm day's figures in the log end in a sharp cut. The trend is made of firm days alone, as above. There's no change on the week if either date's figures end in a sharp cut.
- Only tested: the sentence in its panel, and that a slip in a firm day never makes a steady count rise or fall, if it's mended the next morning.

**A morning that's set aside never makes a day firm, and never changes the learned shares, an estimate or the trend.**
- Proved: a morning is set aside just when "How it decides" says so. In the view of any morning, the shares, firm days, estimates and trend are those that the log gives with such mornings taken out. That holds for "How earlier estimates did" too. The dates and counts entered on such mornings stay in the view.
- Only tested: the dates under "Last checked" and in "No figure has changed since".

**The headline announces a fall only when firm days alone show it.**
- Proved: the headline begins "The count fell" just when the trend of the firm days is a fall that ends on the last firm day. It then gives that trend's percentage and last date.
- Only tested: that it heads the page, the copied note and the downloaded chart.

**The headline and the note never name a date over 300 days old without its year.**
- Proved: the date in a fall's headline, and the one after "Figures are firm through", have their year just when they're that old. Each week of a fall ends in its year if its first date is that old.
- Checked by the compiler: only the chart's axis uses the spelling that never has a year.
- Only tested: the note's other dates and those elsewhere on the page, by finding each date in the text of last season's log on later mornings.

**A percentage on the week always comes from the two reported counts in that morning's table, seven days apart.**
- Proved: a date has a change on the week just when that morning's view has the date seven days before, with a count above 0, and both dates are firm. It's then the percentage that "How it decides" gives, from those two reported counts. Each of the table's rows has its own date's count and change.
- Only tested: how the number and the earlier date are spelled, and how the column sorts.

**The table, its download and a day's panel always give the same comparison.**
- Only tested, through the page, for every date of a log on two mornings. All three take it from one function, `change_on_week`.

## The code

In site/src, rules/ has plain functions, state/ has the clock and the saved logs, and views/ draws them. Start at rules/outlook.stet. The claims stand beside the code, and the lemmas that only serve a proof are in rules/proofs/. To check a change, run `stet prove --thorough` and `stet test --thorough --scripts`, which needs Chromium and Python 3.

The page uses Stet's look, icons, data table, dialogs, menus, toasts, tooltips and uploads. It leaves out the data table's editable grid, since the morning's figures are a form: each field stays open with its own remark, a pasted line goes to its date, and all are saved together. The closures are a form in the same way. Stet has no part for charts, so those are drawn here.
