# Reviews

The ticket "Keep my place, my cards and my work" settled all three bugs below, and the four points for the owner. README.md has what holds now.

## 2027-01-09, at 3b28ad4

I used the built site in Chromium, with real keys and clicks. I tried copies (in a correction, on a crowded board and in Portuguese), live changes in a presentation, keys while a dialog is open, accents typed with dead keys, two tabs, a full browser, the same file twice, a file cut short, and large lessons. I also ran 56 random sessions of 120 actions each, with copies, corrections, replays, Undo and reloads, and compared the board with a collector that I wrote separately. They always agreed, none of the three rules was broken, and every lesson read back.

I found two bugs. Neither loses saved work.

### Bugs

**1. A live change in a presentation loses the place, and → goes back to an earlier slide.**

- *Input.* In a blank lesson, build a drawing slide by slide, as README.md offers: add x, and give x, A.a, B.a and C.a a new object in turn, with a bookmark after each. Present, and go to slide 3 of 4. Drag C.b's dot to A, or just press B. Then press →.
- *Right answer.* Slide 4, with ← going to slide 3. Changing references and switching the barrier are what the teacher does while he records, and → is "Next bookmark".
- *What it did.* The counter went from "3 / 4" to "0 / 4", ← did nothing, and → showed slide 1. So the recording starts over.
- *The first example does it too.* Present "The lost object", go to slide 6, and press Shift+←, which shows "5 / 7". Drag A.last's dot to B. It shows "2 / 7", and → goes to slide 3, in the telling with the barrier off. Clicking "Replay with the barrier on" at slide 5 also leads to "2 / 7" and slide 3.

**2. When a story is told again, one object can be drawn exactly over another, so the board shows a heap that isn't the real one.** No card is placed by hand in either case, and nothing warns of it. Dragging the top card away mends it, once the teacher knows.

- *Input, by a correction.* In a blank lesson, add x, give it a new object A, and add an object B. Step four times, which frees B and ends the collection. In A's form, give A.a a new object, C, and bookmark that. Correct the drawing: point A.b at B, and apply.
- *Right answer.* The bookmark shows three objects, with A.a → C and A.b → B, or else the correction warns that two cards will collide.
- *What it did.* It said "Every change is kept. Every bookmark is reached." C covers B completely, so the bookmark shows just A and C, with both of A's arrows ending on C. It looks as if B had been freed while reachable, with the barrier on.
- *Input, by a switch.* In a blank lesson, use the form to draw x → A, A.a → B and B.a → C. Switch the barrier off, and step twice. Set A.b = C and B.a = null, and step three times, which loses C and ends the collection. Set A.b = null, and copy B into A.b, as D. Go to moment 0, switch the barrier on, and step to moment 10.
- *Right answer.* C, which has now survived, is shown as unreachable, and D as in use.
- *What it did.* D covers C, and C's label shows beneath it. So D reads as "unreachable" while A.b points at it.

### For the owner to decide

README.md names each of these, and each could hurt.

- **A lesson can be downloaded that can't be opened again.** One with 100 bookmarks along 500 changes worked well in the browser. It downloaded as 1.26 MB with no warning, and opening that file gave "too large to open". A teacher would only learn that when he needed the backup. With 40 bookmarks along 200 changes, the file is 0.2 MB.
- **The language link is a reload, and loses unsaved work without asking.** Press C, add an object, and click "PT": the correction is gone, with no notice. It also empties Undo. So an edit at moment 0 that a bookmark left behind is gone for good, just after the page has said "Undo brings them back". One step in a second tab empties Undo too.

I couldn't reproduce the slowness with hundreds of objects that README.md's Limits describes. On the built site, my lesson with 400 new objects in 3,206 moments opened in half a second, and a step or an edit took about a tenth. I didn't try killing the browser.

## 2027-01-09, a second review, at 9885b40

The code hasn't changed, so the two bugs above are still open. I used the built site in Chromium, and looked where that review didn't:

- **Controls:** reordering bookmarks by key and by mouse, Play while starting a correction or another lesson, full screen, double clicks, a drag by touch, Ctrl+Z in text fields, and keys after a clicked button has gone.
- **Words and looks:** long titles, names and captions, emoji and control characters through a download and back, dark mode, and a short window.
- **Saving:** the browser's Back after work in the other language, blocked storage, a full browser with two tabs, six kinds of damaged text, and 150 lessons.
- **At random:** 24 sessions of 400 clicks, keys and drags, in both languages, with some keys pressed during a drag. Nothing panicked, and every saved lesson read back. These didn't check the three rules again.

I found one bug, which loses no work.

### Bug

**3. In a presentation, a long title hides the queue of gray objects, and pushes the barrier's switch under the other controls.**

- *Input.* In Portuguese, in a window of 1366 × 768, start from the example "Lixo flutuante". Title it "Estruturas de Dados, aula 12: coleta de lixo incremental e barreira de escrita", which is 78 of the 80 characters allowed. Present, go to slide 2, and click the middle of the switch.
- *Right answer.* The queue shows B and C, "2 / 5" can be read, and the click turns the barrier off, all as with the example's own title. This is the view that the teacher records, and README.md says that its words fit the window.
- *What it did.* The queue looked empty while B and C were gray. The counter and its arrows were drawn over "LIGADA", and couldn't be read. The click opened the list of keys, and the barrier stayed on. At 1920 × 1080, the click went to slide 3 instead.
- *Other titles.* An English one of 80 characters also put the switch under the controls, at both sizes. At 1366 × 768, "Aula 12: coleta de lixo incremental e a barreira de escrita", which has 59, left the switch clear, but the queue showed part of B and none of C.

### For the owner to decide

- **Tidying a later moment can spoil earlier slides.** README.md says that places are shared by the whole lesson, but the board doesn't show which open space is taken at other moments. In "The lost object", go to bookmark 7, step once, and drag C to the open space where D was. At bookmark 1, D now covers C, so B seems to point at an object that's "unreachable". Unlike bug 2, this needs no retelling.
- **Once a save has failed, one step in another tab stops the first tab from saving, even after room is made.** I filled the browser with 5 MB of lessons, and added a bookmark, which the page said it couldn't save. With one tab, deleting a lesson then saved the bookmark. If → had been pressed in a second tab meanwhile, neither the bookmark nor the deletion was saved. The tabs also showed different bookmarks, though README.md says that they all show the same lesson. The warning stays, and nothing that was saved is overwritten, so I haven't called it a bug.
