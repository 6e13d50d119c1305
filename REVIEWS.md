# Reviews

## 2027-01-08, of 5e0fe46

One small bug, in the layout. I found no breach of SPEC.md's three rules, no panic and no lost save.

### What I tried

All of it was on the built page in Chromium, with a phone's size and touch emulated.

- 241 random descents, warm and cold, against a separate model of the rules. At 5,425 positions the slots, beliefs, conclusions, frozen slots, offers, open choices and answers agreed, as did 1,622 warnings. No forgotten name was in the page's text, or in the frames of the canvas that I sampled.
- Each ledge with a long warning open, at 21 window sizes from 320 by 454 to 1,366 by 641. Scrolling always reached the whole recollection, the warning and the erase button. A tap on each way's label, at six sizes, went to that place.
- Double clicks and taps on the choices, the slots and the dialogs' buttons, and keys while a dialog is open. Within half a second, none made a second move.
- Two tabs choosing at once, a frozen tab, Back, starting over from another tab, storage that's full or blocked, and saves that were cut short or forged.
- The hint "may fit something further down", which ignores room. In the model, there was room in all 75,838 cold cases that would show it.

### Bugs

1. **An upright phone up to 480 px high shows no memories while an offer waits or a slot is freezing.**
   - Input: in a window of 320 by 480, start a new game and go to Relay mast. Or turn on "Cold descent", and go to Relay mast (keep), Dust flats (keep), Overlook (let it pass), Signpost (let it pass) and Water line. It's the same at 320 by 454 and 360 by 480.
   - Right answer: the slots are at the bottom of the window, under the choices. README.md says so of "an upright phone", both for an offer and for a freezing slot, with no least height. At 320 by 481 they're all there.
   - What it did: no slot is in view, though at Water line the page says "choose a memory to erase". That's still so after "Let it pass". A scroll reaches them, so the game can be finished.

### For the owner to decide

These look deliberate, or README.md allows them, but a player could be hurt by each.

1. **Should an offer show its own names?** The ticket asks to read an offer before choosing, but two can never be read as written. Survey cairn always offers "Four letters, stitched in red on the cuff of a glove: someone.", and The gully "A robot like me, called the other one." The letter can read "…so you would last, something. Stay there. Love, someone." SPEC.md forbids only a *forgotten* name, and the robot may never have known these.
2. **Should an offer's hint mention a name that it would bring?** Erase "A voice" at the rim, and go to Survey cairn. The hint for "Her name" is "It tells me nothing new.", and the recollection hides the name. Yet keeping it is what lets the robot say "Ilse".
3. **Should a warning name an ending that would be lost for good?** It does only at the door. At the stop before it, erasing "A spare cell" warns only of "I can bring heat". Nothing says that "Fit the spare cell" goes too, and there's no undo.
4. **Should "Go down again" ask first?** At 390 by 800 it appears where "Wait by the door" was. A second tap 0.55 s after the first wiped the descent before its epilogue could be read. The ending still counted as found.
5. **Should a small tablet keep the memories in view during an offer?** At 673 by 841, 768 by 880 and 960 by 540, Overlook says "choose a memory to erase" with none in view until a scroll. README.md promises this only for phones.
6. **Should a damaged save be reported?** One that's cut short opens as a new game with no endings found, and no message. The old text is set aside in the browser, but the page has no way to bring it back. I could only cause this by hand.
