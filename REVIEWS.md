# Reviews

## 2027-01-08, of commit 678716b

I drove the built page in Chromium, wide and as a phone with touch. For 2,000 random jobs, the request, its time, the verdict and the bypass's time all matched a separate model written from README.md. They had up to 50 boxes, the largest figures, ties, conflicts and days with no closures. I also tried double clicks and taps, odd names, moving and removing boxes, Undo across a new job, two tabs, full storage and a killed browser. The three bugs are all in the page's controls.

### Bugs, worst first

**1. Typing a spare's name and pressing Enter can list a different wire, which she's then told to test.**

- Input: start a job with one box. Type `Red` under "Spare wires in the cable", and press Enter. Record open to the cabinet and continuous to the button, and record Red as failed. The verdict is "No. Every spare has failed between the cabinet and box 1." Type `Red` again, and press Enter.
- Right: nothing changes. By README.md, what she types is saved at Enter, and the same name is one wire, listed once. That's what happens if she ends it with Tab or a comma.
- Seen: **Red/black** is listed, and the verdict becomes "Not known yet. Test Red/black between the cabinet and box 1." She's told to strap it to ground, though she never said that it's spare. `White` or `Black`, entered twice, lists White/black. Short labels go wrong the first time: with no spares listed, `A` or `B` and Enter lists Black.

**2. A look at the other screen resets the form for a spare's test, so the test can go to the wrong wire.**

- Input: in the example, record open to the cabinet and continuous to the button at box 8, and the reverse at box 7. Set "Spare" to Blue. Press "Describe the cable", and then "Find the break". Choose "Good", and press "Record spare".
- Right: "Yes. Blue tested good between box 7 and box 8." README.md says that the form keeps her choices unless that spare or one of its places goes.
- Seen: "Yes. **Orange** tested good between box 7 and box 8.", and she's told to splice in a wire that was never tested. The form and its read-back had gone back to Orange, with no notice. Ends that she chose are lost too. The same happens if she records open both ways at another box, and presses Undo.

**3. "Why this box?" can leave out boxes, with no way to page to them.**

- Input: start a job with 30 boxes. Open "Why this box?", and set "Rows per page" to 10. Record continuous to the cabinet and open to the button at the requested box, which is box 9.
- Right: all 21 boxes from 10 to 30 are shown, or can be paged to. README.md says that it compares the requested box with the others.
- Seen: only boxes 12 to 21. The paging buttons and "Rows per page" have gone, and nothing says that there are more.

### For the owner to decide

I saw each of these. They follow from rules in README.md or the tickets, but could hurt her.

- **A lane counts as still closed whenever she's at a box that has a result.** In the example, find the break between boxes 8 and 9. Say that she's at the cabinet, reload, and say that she's at box 9, which is in a lane. The bypass ends there, with "There's no lane to close or lid to free." Removing box 10 while she's at it does the same, since that puts her at box 9. A proven bypass then drops from 47 min to 21.
- **"Yes" can be said of a spare whose tests contradict each other.** With the break between boxes 7 and 8, record Orange as failed from 6 to 9, and good from 5 to 8 and from 7 to 10. The verdict is "Yes", with no caution.
- **Moving a box stretches a spare's good test.** With that break, record Orange as good from 7 to 8, which is 60 m. Move box 8 down three places: "Yes. Orange tested good between box 7 and box 11.", which is 195 m. That's right if the list was wrong, but a slip of the finger gets no warning.
- **A day with no closures can end in "Repair or replace the cable".** Narrow the example to boxes 8 to 10, tick it, and fail both spares there. A test at box 9 tomorrow might still give a bypass, and the verdict doesn't say so.
- **Spans can stay ticked as cleared under a conflict.** Record continuous to the cabinet and open to the button at box 8, and open both ways at box 5. The first eight spans are still drawn as cleared, though the card says that there's a break on each side of box 5.
- **A replaced job is gone for good after a reload,** since only Undo brings it back, and a phone may reload at any time. "Use the example" also resets her own minutes, so the next new job doesn't inherit them.
- **A spare's test that was cleared from the form can come back.** Narrow the example, and choose Blue, "Good" and an end at box 9. Ticking "No lane closures today" clears the form, and unticking it restores the entry, with its outcome already chosen.

## 2027-01-08, a second review, of commit 0230ba1

The code is the same as above, so those three bugs stand. I found one more, a near relative of bug 1.

I drove the released page in Chromium, wide and as a phone with touch, and looked where the first review didn't. Through 16,000 random presses and entries, the fields, the chances and the read-back agreed with the saved job, and each test was recorded as its form showed it. These also held: leaving the page and going Back, a tab of the previous version left open, plain HTTP, storage that throws, odd ways to write a number, dragging a box while a field is half typed, holding Enter down, a cable with no boxes, and dark and high-contrast colors. With 50 boxes and 24 spares, a press took about 0.2 s on a processor slowed four times.

### Bug

**4. Enter lists a spare even when the field is empty, and can put it in place of one that she erased.** Bug 1 needs a name that's part of another. This needs no name at all, so try any cure on both.

- Input: in the example, record open to the cabinet and continuous to the button at box 8, and the reverse at box 7. Tap the name "Orange" under "Spare wires in the cable", erase it with Backspace, and press Enter.
- Right: only Blue is listed, as happens if she presses Tab. By README.md, what she types is saved when she leaves a field or presses Enter, and she left it empty.
- Seen: **Black** and Blue are listed, and the verdict is "Not known yet. Test Black between box 7 and box 8." She's told to ground a wire that she never said was spare. Black was highlighted in the suggestions, though she hadn't moved to it.
- Likewise, in a new job, typing `Red,` and Enter lists Red and Black. And with both of the example's spares failed, a tap in the field and Enter turns "No" into "Test Black".

### For the owner to decide

I saw each of these. None breaks a written rule, but each could hurt her or the next shift.

- **After a bypass, she's sent to test a cable that she was told to reconnect.** Narrow the example to boxes 8 to 10, and record Orange as good. The verdict says to "take off the straps, reconnect the cable". The card above it still asks her to part the splice at box 9 and meter it, also after a reload, and the report says "Test next: Box 9". Nothing says to disconnect the cable, prove it dead or strap it again, since that warning goes with the first result.
- **The report leaves out the warning about a loose strap.** Record open to the cabinet and continuous to the button at box 1, and fail both spares. The page says "Check the ground strap at the cabinet. A loose one reads just like this break." The report, which may go into a work order, gives the break and "No" with no such doubt.
- **The report doesn't say that a bypass ends in a lane.** Find the break between boxes 8 and 9, and record Orange as good. It says "Yes" and "About 21 min.", and nowhere that box 9 is in a lane, or that the time is from box 9 with its lane already closed. The next shift could send one worker.
- **A stray tap on a box's handle turns the next press on another box into a move.** With the break found between boxes 7 and 8, tap box 8's handle, wait five seconds, and tap box 11's "Unreachable". Nothing is marked. Box 8 moves to eleventh place, the found span becomes four suspect ones, and a test is requested again. Only a shadow showed that the box was lifted. Tapping a handle and then a place is how the sortable list is meant to work.
- **A box that was missed makes its span longer, and splits its history unevenly.** With that break, add a box and move it between boxes 7 and 8. The 60 m that was dug becomes 30 m undisturbed and 60 m dug, at 8% and 92%. Nothing asks her to correct them, so the fault's length can be reported as 30 or 60 m without having been measured.
- **A spare that fails and then passes over the same ends stays failed.** With that break, record Orange as failed and then as good, as she would after finding its strap loose, and fail Blue. The verdict is "No. Every spare has failed", and doesn't say that Orange's tests disagree, or that removing the failure would give a bypass.
- **"Why this box?" keeps its page as the search goes on.** With 50 boxes, turn to page 2, and record continuous to the cabinet and open to the button at the next two requests. Box 32 is requested, and the table shows only box 50, until she turns back.
