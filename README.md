# Which Cable Box Next

A pedestrian button is dead, and its buried cable runs from the signal cabinet through a dozen roadside boxes. This page tells a technician which box to test next, weighing likely breaks against walking and lane closures. It finds the faulty span, and says whether a spare wire can bypass it.

**No technician has reviewed its instructions.** It rests on two assumptions:

- **The fault is an open wire, and not a short.** You strap the button's wire to ground at the cabinet and at the button, and meter each half to ground at a box. That needs a ground at each box.
- **Rules of thumb say where a break is likely.** A span's chance follows its length, and its hazards add to that. Digging counts as 300 m more, an old splice as 150 m, flooding as 100 m, and a flooded splice as a further 150 m. These weights change the order of the tests, and never which spans are cleared.

## Starting it

The page is written in Stet, and runs in the browser with no server. Stet's pages are experimental, and this one has been tried only in Chromium.

    stet run --watch    # serves it at the address that it prints
    stet test           # also needs Chromium
    stet prove
    stet release        # writes the site to site/dist

You need Node 22.15 or later.

## Try the example

A first visit opens on an example. To get back to it, press **New job**, **Use the example** and **Find the break**.

1. The page requests "Box 8 · New hydrant", and expects the search to take 32 min. **Why this box?** compares it with the others.
2. Press **Open** under "Toward the cabinet", **Continuous** under "Toward the button", and then **Record result**. That clears the spans beyond box 8, and the page requests "Box 7 · Bakery".
3. Record the reverse there, which is **Continuous** toward the cabinet and **Open** toward the button. The page says "The break is between box 7 and box 8". Its verdict on a bypass is "Not known yet. Test Orange between box 7 and box 8."
4. Set **Outcome** to **Failed**, and press **Record spare**. The verdict is now "Not known yet. Test Blue between box 7 and box 8."
5. Set **Outcome** to **Good**, and press **Record spare**. The verdict is "Yes. Blue tested good between box 7 and box 8.", and the time is "About 21 min."
6. Press **Copy a report** to get the findings, the verdict with its time, lanes and lids, and every test as text.

For your own cable, press **New job**. Under **Describe the cable**, name the boxes, give each span's length and history, and list the spare wires. Under **Find the break**, say where you are and follow the requests. You can also record a test at another box.

## The words that it uses

- A *place* is the cabinet, a box or the button, and a *span* is the cable between two neighboring places.
- A *result* is what the meter showed each way at a box. A span is *suspect* until a result clears it.
- A box is *unreachable* if you've marked it so, or if it's in a traffic lane while **No lane closures today** is ticked, which is called *the tick* below. The cabinet and the button can always be reached.
- The *gap* runs between the nearest reachable places on either side of the suspect spans.
- A *bypass* is a listed spare that's spliced in at two places, which are its *ends*. They're the gap's own, or further out.

## Its rules

A rule under **Proved** holds for every job, in the code that works out the advice and edits the job. A rule under **Tested** is only tested. So is everything about the page itself, such as that its forms record what you entered, and that its words, times, drawing and report show what was worked out.

### The search

**Proved**

- Every result counts, at its own box and as it was read. It clears exactly the spans on a side that read continuous.
- The requested box has the lowest expected time for the whole remaining search, from where you stand, and no order of tests does better on average. A tie goes to the nearer box. The plan uses the weights above, your pace, and the time to open and test each box, with a closure for each box in a lane.
- A box that already has a result is never requested. The search ends with exactly the spans that fit the results, and only once no reachable box could divide them.
- A *conflict* is reported exactly when no single break fits all the results, as when one reads the same both ways or two disagree. It names one or two results that show this, and the search stops until the conflict has gone, as when you remove the wrong result.
- If there's one break and the readings are true, its span is never cleared, and no conflict is reported.

**Tested**

- The time under **To finish** leaves out fitting the straps, the bypass, the repair and the walk back.
- If the results leave no span, the drawing shows every span in doubt, with a "?".

### Unreachable boxes

**Proved**

- An unreachable box is never requested for a test, a spare's test or a splice, even if you're at it or a closure takes no time.
- A box's mark changes only when you set or lift it, and no other edit changes the tick. So a marked box in a lane comes back only once both have gone.
- Ticking or unticking never changes a result, a spare's test, where you stand, or the suspect spans and their weights.

**Tested**

- The forms, the drawing and the report treat the same boxes as unreachable, and follow a change of access at once. A box's **Unreachable** checkbox and **Reachable now** button are only for your own mark.
- While it's ticked, the page counts the boxes in lanes, marked or not, and the report ends by saying that it's ticked. If there's a conflict and a result came from a box in a lane, you're told to leave such boxes out of the checks.
- The tick is saved, is one step for Undo, and doesn't clear itself the next day. It starts off in the example, in a new job, and in a job that was saved before it existed.

### The bypass

**Proved**

- There's a verdict at every stage, except under a conflict. A proposed bypass takes in every suspect span.
- Every test of a spare counts, even if its ends are now unreachable. Recording one never clears a span or changes which box is requested.
- A failure that lies wholly between two ends rules the spare out for them. A bypass is *proven* by one good test that covers both ends, unless that test is *doubted*, because a failure of the same spare lies wholly inside it. Two good tests that meet don't add up.
- The quickest proven bypass is proposed, or else the quickest that isn't ruled out. A tie goes to the shortest cable, then to the one nearer the cabinet, and then to the spare listed first. Its ends are wider than the gap only if that's quicker.
- Its time adds the walk to the nearer end and on to the other, a splice at each end, and each end's lid or lane. If the spare isn't proven, it adds one test, which it assumes will pass, and one more walk between the ends. If you're at a box that has a result, that box is taken to be open, and its lid or lane adds nothing.
- The sentences on lanes and lids name each end that's in a lane, wherever you stand.
- With no spare listed, you're asked to list them. The verdict is "No" exactly when the search has ended, spares are listed, and every one has failed inside the gap.

**Tested**

- The verdict says "Yes" only of a proven bypass, and names its spare and ends. The page says why the ends are wider than the suspect spans, if they are. The spares' badges, the form and the drawing follow those ends, or the gap if nothing is proposed.
- After the time, the page and the report name each lane to close or lid to free, even one that takes no minutes, or say that there's none. At the open box, they say that its lane is assumed to be still closed, and don't mention a lid.
- While a box is requested, the verdict is under **Bypass it now?**, and never says to repair the cable. That's folded shut unless the box is in a lane or has a buried lid, or the verdict is "Yes". You can open or shut it yourself. That lasts until the page would choose differently, or another box in a lane or under a lid is requested. If every bypass is ruled out, the form is still there, folded.
- A repair is of just the suspect spans, even if the gap is wider, and waits until both its ends can be reached.
- Once any spare has a good test on record, even a doubted or unlisted one, the cable may have been reconnected. So ahead of any request for a test, the page and the report each warn you once to disconnect it and prove it dead. The warning goes with the last good test, as when a box at its end is removed. A conflict requests no test, and gets no warning.

### Entering spares

**Proved**

- A spare is listed from when you add it until you take it off, and no other wire is. Retyping a name in another case never makes a second wire.

**Tested**

- The field suggests no names. Enter, Tab or a comma lists just what you typed, unless that's blank or already listed. Spaces round a name don't count, but any other change makes a new wire, with no tests.
- The form for a spare's test follows the request until you change it. Then it keeps your choices, through a change of screen, a conflict and the end of the search. It's cleared when you record it, start a new job or reload, when its spare is taken off, and when one of its ends is removed or can't be reached. Undo doesn't bring it back.
- Once it has an outcome and two different places, the form reads back what it will record, with the cabinet's side first. It warns of a test that doesn't cover the gap, but not of one that only falls short of wider ends.

### Editing and saving

**Proved**

- A result goes only if it or its box is removed. Only moving a box changes the boxes' order, and results stay with their boxes. You're moved only by recording a result, saying where you are, or removing the box that you're at.
- Removing a box joins its two spans, adding their lengths and keeping every hazard, so the length between any two remaining places is the same. It's refused, and nothing changes, exactly when the joined span would pass 99,999.
- Removing a box also removes the tests made there, except a spare's failure. That runs on to the next place outward, so that a broken wire isn't offered.

**Tested**

- A failure that has run on is listed and reported with its wider ends, and you can still remove it.
- Edits to boxes, spans and timings take effect. A moved box lands where it's dropped, with the span before it. An added box gets an id that was never used, and a span of 30. Removing it keeps that length, so use Undo to take it back.
- A length is a whole number from 1 to 99,999, and a time is whole minutes from 0 to 999. A field that refuses an entry, even a blank one, says what it takes and keeps the old value. Choosing feet or meters doesn't convert the lengths. A splice starts at 10 minutes, also in an older saved job.
- The job is saved in the browser as you go: a field when you leave it or press Enter, and a test when you record it. A reload clears a test that isn't recorded. Undo lasts until a reload, or until another tab changes the job.
- If another tab has just removed a box or changed the results, a press that named what was there does nothing, and the page says so and catches up. That goes for every press if the other tab has started a new job, which also clears whatever is half entered.
- If a saved job has you at a box that has gone, the plan starts from the cabinet.

**Checked as it runs**

- Lengths and minutes stay within their limits, and a cable has at most 50 boxes, so that planning stays quick.
- A saved job has to give each box its own id, and its tests have to name boxes on its cable. It's proved that no edit breaks this. If a save can't be read, the page says so, and opens the example or the job that an earlier version saved.

### Where the proofs stop

The proofs take the list of boxes as true, and work out walks in whole seconds. They don't cover the three walking speeds, or code that panics or never ends. The rules about edits don't cover New job, Undo, Redo or another tab's save, which each replace the whole job.

The tests also try the keyboard, a phone's screen, two tabs at once, random presses and the largest figures, and compare the job with a plain model through generated edits and saves. They only imitate a killed browser, which was tried by hand.

## Known limits

- **Why this box?** can lose its paging. If you choose fewer rows per page and the list shrinks to 25 boxes or fewer, you can't reach the rest until you reload. It also stays on a later page as the search goes on, which can hide the requested box.
- The page can't know whether a lane is still closed when you come back to a tested box. If it isn't, the bypass's time is short by one closure, and another may be quicker.
- A spare that fails and then passes between the same ends stays failed until you remove the failure, and the verdict doesn't say so.
- A contradiction that takes three tests to show isn't noticed. A spare that's good from box 5 to 8 and from 7 to 10, but failed from 6 to 9, is offered from 7 to 8.
- Moving a box changes which spans its result clears and its spare's tests cover, with no warning. On a phone, a stray tap on a box's handle turns the next tap on another box into a move.
- If you add a missed box inside a span, the old span keeps its whole length and history. Nothing asks you to correct the two.
- A day with no closures can end in "Repair or replace the cable", without saying that a test in the lane might still give a bypass.
- Under a conflict, spans stay drawn as cleared if any other is still suspect.
- The report leaves out the page's advice to check for a loose ground strap.
- A job that New job replaced is gone after a reload. **Use the example** also resets your minutes, which a new job would otherwise inherit.

## The code

It's all in site/src, and each claim stands beside the code that it's about.

- `job` holds a job, with its parts `job_edits`, `repair` and `bypass_time`. It's built on `cable`, `span`, `stretch` and `survey`.
- `readings`, `planner` and `search` choose the next test, and `least_cost` and `optimality` prove that it's the best. `bypass` judges the spares.
- `instructions` has the safety advice and the verdict's sentences, `words` has the other shared wording, and `report` writes the report.
- `session` saves the job, `quantity` reads typed numbers, and `app` is the top of the views.
- `steps.tests` has the steps that page tests share, and `job_model.tests` has the model.

The page uses Stet's look, data table, sortable list, tabs, dialogs, menus, toasts, tooltips, MultiSelect, icons and undo. It leaves out extra/zoomable, because the street only scrolls sideways and keeps its labels at one size. It leaves out widgets/shortcuts, because it's meant for a phone at the roadside.
