# Reviews

The bugs in the two reviews of 2027-01-08 are fixed, and the owner has settled their questions. README.md gives the rules as they now stand.

## 2027-01-08, of 5e0fe46

One small bug, in the layout. I found no breach of SPEC.md's three rules, no panic and no lost save.

### What I tried

All of it was on the built page in Chromium, with a phone's size and touch emulated.

- 241 random descents, warm and cold, against a separate model of the rules. At 5,425 positions the slots, beliefs, conclusions, frozen slots, offers, open choices and answers agreed, as did 1,622 warnings. No forgotten name was in the page's text, or in the frames of the canvas that I sampled.
- Each ledge with a long warning open, at 21 window sizes from 320 by 454 to 1,366 by 641. Scrolling always reached the whole recollection, the warning and the erase button. A tap on each way's label, at six sizes, went to that place.
- Double clicks and taps on the choices, the slots and the dialogs' buttons, and keys while a dialog is open. Within half a second, none made a second move.
- Two tabs choosing at once, a frozen tab, Back, starting over from another tab, storage that's full or blocked, and saves that were cut short or forged.
- The hint "may fit something further down", which ignores room. In the model, there was room in all 75,838 cold cases that would show it.

### Bugs

1. **An upright phone up to 480 px high shows no memories while an offer waits or a slot is freezing.**
   - Input: in a window of 320 by 480, start a new game and go to Relay mast. Or turn on "Cold descent", and go to Relay mast (keep), Dust flats (keep), Overlook (let it pass), Signpost (let it pass) and Water line. It's the same at 320 by 454 and 360 by 480.
   - Right answer: the slots are at the bottom of the window, under the choices. README.md says so of "an upright phone", both for an offer and for a freezing slot, with no least height. At 320 by 481 they're all there.
   - What it did: no slot is in view, though at Water line the page says "choose a memory to erase". That's still so after "Let it pass". A scroll reaches them, so the game can be finished.

### For the owner to decide

These look deliberate, or README.md allows them, but a player could be hurt by each.

1. **Should an offer show its own names?** The ticket asks to read an offer before choosing, but two can never be read as written. Survey cairn always offers "Four letters, stitched in red on the cuff of a glove: someone.", and The gully "A robot like me, called the other one." The letter can read "…so you would last, something. Stay there. Love, someone." SPEC.md forbids only a *forgotten* name, and the robot may never have known these.
2. **Should an offer's hint mention a name that it would bring?** Erase "A voice" at the rim, and go to Survey cairn. The hint for "Her name" is "It tells me nothing new.", and the recollection hides the name. Yet keeping it is what lets the robot say "Ilse".
3. **Should a warning name an ending that would be lost for good?** It does only at the door. At the stop before it, erasing "A spare cell" warns only of "I can bring heat". Nothing says that "Fit the spare cell" goes too, and there's no undo.
4. **Should "Go down again" ask first?** At 390 by 800 it appears where "Wait by the door" was. A second tap 0.55 s after the first wiped the descent before its epilogue could be read. The ending still counted as found.
5. **Should a small tablet keep the memories in view during an offer?** At 673 by 841, 768 by 880 and 960 by 540, Overlook says "choose a memory to erase" with none in view until a scroll. README.md promises this only for phones.
6. **Should a damaged save be reported?** One that's cut short opens as a new game with no endings found, and no message. The old text is set aside in the browser, but the page has no way to bring it back. I could only cause this by hand.

## 2027-01-08, of ec0948f

Three bugs, all in what a small screen shows. I found no breach of SPEC.md's three rules, no panic and no lost save. The code hasn't changed since the review above, so its bug and its questions are still open.

### What I tried

I read the rules, the story and the views, and then tried the built page in Chromium where the review above hadn't. Phones were emulated.

- Sideways windows from 200 to 360 px high, as when the browser's bars take part of the screen. I scrolled 3 px at a time to see whether each line ever shows: two stops' paragraphs at 12 sizes, and all 21 offers, warm and cold, at nine sizes, three of them upright.
- 56 positions at 16 sizes up to 2,560 by 1,080, for beliefs or labels that overlap, covered choices and sideways scrolling. No beliefs overlapped. Then the labels of 39 positions at six sizes, with the overview and without. In the places that I sampled, the toolbar covered no way's landmark.
- Tab order and the focus after each kind of decision, Enter held down, the number pad, and keys as French and German keyboards send them.
- The switch in a tab that had missed an erasure at the rim, and after Back. It showed the saved setting both times.
- Turning the phone during a walk and with a memory open, a light theme, and forced colors.
- Three minutes idle, and 400 changes of position. The page's elements didn't pile up, and its heap stayed under 5 MB.

### Bugs

1. **On a short sideways phone, the choices cover the narration, and at worst no scroll uncovers it.**
   - Input A: start a new game in a window of 640 by 280, which is a 640 by 360 screen less 80 px for the browser's bars.
   - Input B: at 568 by 260, turn on "Cold descent", and go to Relay mast (keep), Dust flats (keep), Overlook (let it pass), Signpost (let it pass) and Water line.
   - Right answer: README.md says that in "any landscape window up to 1,120 by 480", each stop begins with the start of the narration in view. The ticket says that every offer's recollection can be read before deciding, by scrolling if need be.
   - What it did: in A, the rim's paragraph ("I am at the edge of a very large hole…") is behind the choices, and none of its four lines shows whole at any scroll position. In B, the same goes for both lines of "Three knocks in the pipe…", so the offer has to be answered unread. Stores and Her rover do that too, while a slot is freezing.
   - It's milder at 667 by 331, 568 by 320, 780 by 300 and 740 by 280. The game opens with no line of the paragraph readable, but a scroll reaches it. At 667 by 375 and 844 by 340 it's right.
2. **On a small phone, the overview loses the labels of the last two ledges off its bottom edge.**
   - Input: at 667 by 375, go to Relay mast, Dust flats, Overlook, Signpost, Water line and Solar farm, letting each pass. Go to Stores (keep) and Front path (keep), and press "See the whole crater".
   - Right answer: "Stores" and "Front path" hang from their pins, as they do at 844 by 390. The robot holds both memories, and README.md says that a label lasts as long as its memory (rule 9).
   - What it did: "Stores" is cut in half, and "Front path" isn't in the picture at all, as if it had been forgotten. At 320 by 568 neither can be read.
3. **On a small phone, one label is painted over another.**
   - Input: at 320 by 568, go to Relay mast (let it pass), Dust flats (keep), The gully (keep), Signpost (let it pass), Water line (let it pass), The geyser (erase "Work order") and Stores (let it pass).
   - Right answer: "Worth seeing" and "Someone is here" can both be read, as at 360 by 640.
   - What it did: the second covers most of the first, leaving "Wor". They also overlap at 740 by 280, at The geyser. And at 667 by 375, in the overview at Dust flats, "Where I fell" is painted over most of "Tuppence".

### For the owner to decide

1. **Should the robot's answer come ahead of the deeds on an upright phone too?** README.md promises that only sideways. At 375 by 667 and 390 by 664, the deeds hid the whole answer on arrival at the door in 4 of 40 descents, and at 360 by 640 in 9. A scroll reaches it, but a player can choose an ending without having seen why the robot came. At 390 by 800 it was never hidden.
