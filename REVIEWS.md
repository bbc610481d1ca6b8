# Reviews

## 2027-01-09, at 3b28ad4

I used the built site in Chromium, with real keys and clicks. I tried copies (in a correction, on a crowded board and in Portuguese), live changes in a presentation, keys while a dialog is open, accents typed with dead keys, two tabs, a full browser, the same file twice, a file cut short, and large lessons. I also ran 56 random sessions of 120 actions each, with copies, corrections, replays, Undo and reloads, and compared the board with a collector that I wrote separately. They always agreed, none of the three rules was broken, and every lesson read back.

I found two bugs. Neither loses saved work.

### Bugs

**1. A live change in a presentation loses the place, and → goes back to an earlier slide.**

- *Input.* In a blank lesson, build a drawing slide by slide, as README.md offers: add x, and give x, A.a, B.a and C.a a new object in turn, with a bookmark after each. Present, and go to slide 3 of 4. Drag C.b's dot to A, or just press B. Then press →.
- *Right answer.* Slide 4, with ← going to slide 3. Changing references and switching the barrier are what the teacher does while he records, and → is "Next bookmark".
- *What it did.* The counter went from "3 / 4" to "0 / 4", ← did nothing, and → showed slide 1. So the recording starts over.
- *The first example does it too.* Present "The lost object", go to slide 6, and press Shift+←, which shows "5 / 7". Drag A.last's dot to B. It shows "2 / 7", and → goes to slide 3, in the telling with the barrier off. Clicking "Replay with the barrier on" at slide 5 also leads to "2 / 7" and slide 3.

**2. When a story is told again, one object can be drawn exactly over another, so the board shows a heap that isn't the real one.** No card is placed by hand in either case, and nothing warns of it. Dragging the top card away mends it, once the teacher knows.

- *Input, by a correction.* In a blank lesson, add x, give it a new object A, and add an object B. Step four times, which frees B and ends the collection. In A's form, give A.a a new object, C, and bookmark that. Correct the drawing: point A.b at B, and apply.
- *Right answer.* The bookmark shows three objects, with A.a → C and A.b → B, or else the correction warns that two cards will collide.
- *What it did.* It said "Every change is kept. Every bookmark is reached." C covers B completely, so the bookmark shows just A and C, with both of A's arrows ending on C. It looks as if B had been freed while reachable, with the barrier on.
- *Input, by a switch.* In a blank lesson, use the form to draw x → A, A.a → B and B.a → C. Switch the barrier off, and step twice. Set A.b = C and B.a = null, and step three times, which loses C and ends the collection. Set A.b = null, and copy B into A.b, as D. Go to moment 0, switch the barrier on, and step to moment 10.
- *Right answer.* C, which has now survived, is shown as unreachable, and D as in use.
- *What it did.* D covers C, and C's label shows beneath it. So D reads as "unreachable" while A.b points at it.

### For the owner to decide

README.md names each of these, and each could hurt.

- **A lesson can be downloaded that can't be opened again.** One with 100 bookmarks along 500 changes worked well in the browser. It downloaded as 1.26 MB with no warning, and opening that file gave "too large to open". A teacher would only learn that when he needed the backup. With 40 bookmarks along 200 changes, the file is 0.2 MB.
- **The language link is a reload, and loses unsaved work without asking.** Press C, add an object, and click "PT": the correction is gone, with no notice. It also empties Undo. So an edit at moment 0 that a bookmark left behind is gone for good, just after the page has said "Undo brings them back". One step in a second tab empties Undo too.

I couldn't reproduce the slowness with hundreds of objects that README.md's Limits describes. On the built site, my lesson with 400 new objects in 3,206 moments opened in half a second, and a step or an edit took about a tenth. I didn't try killing the browser.
