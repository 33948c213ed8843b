# Which Cable Box Next

A pedestrian button is dead, and its buried cable passes through a dozen roadside boxes. This page tells a signal technician which box to test next, weighing likely breaks against walking and lane closures. It ends with the faulty span, and at every stage it plans and times the quickest bypass by a spare wire.

It runs in the browser with no server, and is written in Stet. Stet's pages are experimental, and this one has been tried only in Chromium.

## What it assumes

- **The test finds an open wire, and not a short.** The button's wire is strapped to ground at both ends, and each half is metered to ground at a box. That needs a ground at each box. **No technician has reviewed the instructions.**
- **The hazards' weights are rules of thumb.** A span's chance follows its length. Digging counts as 300 m more, an old splice as 150 m, flooding as 100 m, and a flooded splice as a further 150 m. They change the order of the tests, and never which spans are cleared.

## Using it

It opens on an example that you can try at once.

1. Choose **New job**. Under **Describe the cable**, name the boxes, and give each span's length and history.
2. Under **Find the break**, say where you are, go to the box that's requested, and record what the meter shows each way. **Why this box?** compares it with the others. You can test at another box, mark one unreachable, or tick **No lane closures today**.
3. Once the span is found, or sooner under **Bypass it now?**, list the cable's spare wires if you haven't, and test the one that the page asks for. **Copy a report** gives the findings, the bypass's verdict, time, lanes and lids, and every test as text.

The job is saved in the browser as you go. What you type in a field is saved when you leave it or press Enter, and a test when you record it. A reload clears a test that isn't recorded yet. Undo lasts until a reload, or until another tab changes the job.

    stet run --watch    # serves the page
    stet test           # needs Node 22.15 or later, and Chromium
    stet prove
    stet release        # writes the site to site/dist

## The bypass

The page plans a bypass at every stage, unless one break can't explain the results. A bypass is a listed spare and two reachable ends, with every suspect span between them. A failure that lies wholly between the ends rules the spare out for them, and one good test that covers them and isn't doubted proves it.

**Its time** is the sum of:

- the walk from where she stands to its nearer end, and on to the other;
- a splice at each end, which starts at 10 minutes, also in a job that was saved before;
- each end's extra minutes for a lid or a lane, except at the box that she's at, if that has a result and so is open;
- one test and one more walk between the ends, if the spare isn't yet proven.

**The one that's proposed** is the quickest that's proven, or if there's none, the quickest that isn't ruled out. A tie goes to the shortest length of cable, then to the one nearer the cabinet, then to the spare listed first. The page says why the ends are wider than the fault, if they are. The badges, the form for a spare's test and the drawing follow those ends.

**After the time,** the page and the report say which ends need a lane closed or a lid freed, or that there's none. The page can't know whether a lane is still closed, as when she comes back to a tested box the next day. So if an end's lane adds no minutes because she's at that box, both say that it's in a lane, and that the time assumes that it's still closed. If it isn't, the time is short by one closure, and another bypass may be quicker. A lid at that box is taken to be free, and isn't mentioned.

**While a test is still requested,** the verdict is under **Bypass it now?** That's folded shut, unless the requested box is in a lane or has a buried lid, or the verdict is "Yes". The page never says "No" there, or to repair the cable, since a shorter bypass may yet work. A spare's test never clears a span or changes the request.

**Once any spare has a good test on record,** the cable may have been reconnected. So whenever a test is asked for, at a box or of a spare, the page and the report each warn her once, ahead of the request, to disconnect it and prove it dead. That holds even if the good test is doubted, or its spare is no longer listed. The warning goes if that test does, as when a box at one of its ends is removed. It isn't given under a conflict, where no test is requested.

**If she's told to repair or replace the cable,** that's for just the suspect spans, though the verdict may name a wider gap. If an end of them is unreachable, the repair waits until it can be reached.

## A day with no lane closures

While **No lane closures today** is ticked, every box in a traffic lane counts as unreachable: for the search, the bypass, the forms, the drawing and the report. That includes the box that she's at, whatever a closure's minutes are, and it follows a change of access at once. The page says how many boxes it leaves out, and the report ends by saying that it's ticked.

- It's separate from the marks that she puts on single boxes, and never sets or lifts one. So a box in a lane that she has also marked keeps its **Reachable now** button, and comes back only once the mark and the tick have both gone. It's counted among those left out.
- Under **Describe the cable**, a box's **Unreachable** checkbox shows only her own mark.
- If one break can't explain the results, and one of them is from a box in a lane, she's told to leave such boxes out of the checks.
- It's saved with the job, and is one step for Undo. It starts unticked in the example, in a new job, and in a job that was saved before. It doesn't untick itself the next day.

## The rules that it keeps

These are proved of the code that works out the advice and edits the job. The forms that feed it, and the words and pictures that show its answers, are only tested, except where a row names `instructions`.

A span is *suspect* until a result clears it. The *gap* runs between the nearest reachable places on either side of the suspect spans.

| Rule | Claims in site/src |
|-|-|
| **Every recorded result counts,** at its own box and as it was read. So does every test of a spare, even if its ends are now unreachable. | `cable`, `job` |
| **Each result removes exactly the spans that it clears,** which are those on a side that read continuous. If there's one break and the readings are true, its span is never removed, and no conflict is reported. | `readings`, `job` |
| **An unreachable box is never requested,** for a test, for a spare's test or for a splice. Nor does the search request a box that already has a result. A box's mark changes only when she sets or lifts it. | `cable`, `search`, `job`, `repair` |
| **While "No lane closures today" is ticked, no box in a lane is requested,** for a test, for a spare's test or for a splice. Apart from those, only the boxes that she has marked count as unreachable. Editing the rest of the job never ticks or unticks it. | `cable`, `job`, `repair` |
| **Ticking or unticking it never changes a result, a spare's test, where she stands or a box's own mark.** Nor does it change which spans are suspect, or their weights, which give their chances. | `job`, `job_edits` |
| **The requested box has the lowest expected time** for the whole remaining search, from where she stands. No order of tests does better on average. Of two boxes that tie, the nearer is requested. | `planner`, `search`, `optimality`, `job` |
| **The plan uses the cable as it's described:** the weights given above, the walk at her pace, and the time to open and test each box. | `span`, `cable` |
| **A conflict is reported exactly when no single break fits all the results.** It names one or two recorded results that are enough to show that. | `readings`, `search`, `job` |
| **The search ends with exactly the spans that fit the results,** and only once no reachable box could divide them. | `search`, `job` |
| **A proposed bypass takes in every suspect span,** and ends only at places that can be reached. If there's one break and the readings are true, the break is between its ends. None is proposed while one break can't explain the results. | `repair` |
| **A bypass counts as proven only if its spare is listed, and has one good test over the whole of it.** None of that spare's failures may lie wholly inside that test. A spare is never proposed between two ends if it has a failure wholly between them. With no spare listed, she's asked to list them. | `bypass`, `repair` |
| **The quickest proven bypass is proposed, or if there's none, the quickest that isn't ruled out.** Times and ties are as under "The bypass". Its ends are wider than the gap only if that's quicker. | `bypass_time`, `repair` |
| **The sentences on a bypass's lanes and lids name each end that's in a lane,** wherever she stands. That the page and the report show them is only tested. | `instructions` |
| **The verdict is "No" exactly when the search has ended, spares are listed, and every one has failed inside the gap.** | `repair`, `instructions` |
| **Recording a spare's test never clears a span, or changes which box is requested.** | `job_edits` |
| **A spare that's added is listed until it's taken off,** and no wire is listed that wasn't added. Retyping a name in another case never makes a second wire of it. | `job`, `job_edits` |
| **Removing a box never changes the length of cable between two places that remain, and never loses a hazard.** Its two spans become one, with their lengths added and each hazard that either had. It's refused exactly when that length would pass 99,999, and then nothing changes. | `span`, `cable`, `job_edits` |
| **Recording a result or editing the cable keeps the other results.** A result goes only if it or its box is removed, and removing a box never forgets that a spare failed. Only moving a box changes the boxes' order. She's moved only by recording a result, saying where she is, or removing the box that she's at. | `job`, `job_edits` |

### Where the proofs stop

- **They don't cover what a form records.** That a spare is listed, or has a test recorded, only as she named or chose it is only tested.
- **They don't cover the verdict's words, apart from "No".** That it says "Yes" only of a proven bypass, and names the right spare and ends, is only tested. So is the figure under **To finish**.
- **They take the list of boxes as true.** Tests stay with their boxes, so moving a box changes which spans a result clears, and which a spare's good test covers.
- **They take the box that she's at to be open if it has a result,** however long ago she tested it. A bypass then counts no lane or lid there, even if she has left and come back, though it still names the lane.
- New job, Undo, Redo and another tab's save each replace the whole job, so the rules about edits don't cover them.
- The expected time is an average by the spans' weights, which are rules of thumb. Walks are worked out in whole seconds, and the three walking speeds are only tested.
- A proof says nothing about code that panics or never finishes.

## What's only tested

- The page itself: that the forms record what was entered, that a number is read as it's written or refused with its range, and that the words, table, drawing and report show what the rules worked out, with their rounding. That includes when **Bypass it now?** is open, and that it says nothing of repairing the cable.
- That the form for a spare's test keeps or clears her choices as it should, and that the field for spares lists just what she typed.
- That the warning about a reconnected cable comes once, ahead of the request, and that a repair names just the suspect spans. Both are read back from the page for many kinds of three-box job.
- That the forms, the drawing and the report leave out the boxes in lanes on a day with no closures, the count of those boxes, the caution under a conflict, that a job starts unticked, and the read-back of a spare's test.
- That a moved box lands where it's dropped, that changes to boxes, spans and timings take effect, that a spare is listed only once and goes when it's taken off, and that a box's id isn't used again.
- Saving, Undo, the keyboard, fitting a phone, and two tabs at once, even if one missed the other's change or new job. Killing the browser is only imitated in the tests, and was tried by hand.
- That nothing panics or overflows, which is tried with random presses and with the largest figures that the fields take.

`job_model.tests` also compares the job with a plain model, through generated edits and saves.

## What's checked as it runs

- The limits on lengths, minutes and the number of boxes.
- That a saved job gives each box its own id, and that its tests name boxes on its cable. If not, the page says that it can't be read, and opens the example, or the job that an earlier version of the page saved. It's proved that no edit makes such a job.

## Other rules that you'd notice

- A result that's open both ways, or continuous both ways, stops the search, as do two that disagree. It goes on once a result is removed. If the results leave no span, the drawing shows every span in doubt, with a "?".
- The cabinet and the button can always be reached. If no bypass is proposed, the badges are for the gap. The form warns of a test that doesn't cover the gap, and not of one that only falls short of wider ends, since that can still prove a bypass.
- An end's lane or lid is named even if it's set to take no minutes.
- She can open or shut **Bypass it now?** at any time. It goes back to the rule when the rule's answer changes, or when another box in a lane or under a lid is requested. If every bypass is ruled out, the form is still there, folded.
- Two good tests of a spare that meet don't add up to one, since neither passed through the splice between.
- A good test of a spare is doubted only by a failure that lies wholly inside it. A contradiction that takes three tests to show isn't noticed: a spare that's good from box 5 to 8 and from 7 to 10, but failed from 6 to 9, is offered for the gap from 7 to 8.
- The form for a spare's test follows what's requested until she changes it, so saying where she is can move its ends. Then it keeps her spare, outcome and ends, through a change of screen, a conflict that comes and goes, and the end of the search. The whole form is cleared when she records it, starts a new job or reloads the page, and when that spare is taken off the list or one of those ends is removed or can't be reached. Undo doesn't bring it back.
- Once she has chosen an outcome, that form reads back what it will record, with the end nearer the cabinet first. It reads back nothing while both ends are the same place.
- The field for spares suggests no names. Enter, Tab or a comma lists just what she typed, and nothing if that's blank or already listed.
- Spares' names that differ only in case, or in the spaces round them, are one wire. Any other change of name makes a new wire, with no tests.
- The search's expected time leaves out fitting the straps, the bypass, the repair and the walk back. A bypass's time assumes that the spare passes. Each box in a lane needs its own closure.
- Results stay with their boxes when the list is reordered. A box is moved together with the span before it. Removing a box removes the tests made there. The exception is a spare's failure, which then runs on to the next place outward, so that a broken wire isn't offered as a bypass. The list and the report give it that wider stretch, and it can still be removed by hand.
- A box that's added brings a span of 30 with it. Removing that box keeps the span's length, as it does for any other, so use Undo to take back a box that was added by mistake.
- If another tab has just removed a box or changed the list of results, a press that named what was there does nothing, and the page says so and catches up. That goes for every press if the other tab has started a new job, which also clears whatever is half entered. If a saved job has her at a box that has gone, the plan starts from the cabinet.
- A length is a whole number from 1 to 99,999, and a time is whole minutes from 0 to 999. A field that refuses an entry, even a blank one, says what it takes, and the old value stands.
- Choosing feet or meters says what the lengths mean, and doesn't convert them.
- A cable has at most 50 boxes, so that planning stays quick.

## The code

The rules are in the files above, with `stretch`, `survey` and `least_cost`. `quantity` reads the numbers that she types, `session` holds the saved job, `words`, `instructions` and `report` put it into sentences, `spare_form` holds the spare's test that she's entering, and `app` is the top of the views.

The page uses Stet's look, data table, sortable list, tabs, dialogs, menus, toasts, tooltips, MultiSelect, icons and undo. It leaves out two parts that might have fitted:

- **extra/zoomable,** because the street only grows in one direction, so it scrolls sideways and keeps its labels at one size.
- **widgets/shortcuts,** because the page is meant for a phone at the roadside.
