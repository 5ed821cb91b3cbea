# Reviews

## 2027-01-09, at 2812387
Tiles and rows are counted from 1. Each case starts with nothing saved, and was seen on the page in Chromium.

### Bugs, worst first
1. **Pinching to zoom in an older tab wipes out the drawing that another tab saved.**
   - *Input:* Open Quiet Night in tabs A and B. In B, set vents on tiles 12 and 25, and close it. In A, with Dig chosen, put a finger on the earth at tile 26 of row 4, add a second finger 50 ms later, spread them, and let go. Reload A.
   - *Right answer:* Both vents are there, as they are without the pinch. README.md keeps the drawing "that changed last", and A's never changed: its Undo is still disabled.
   - *What it did:* The vents are gone for good, and the kit reads "6 tiles, 2 vents". A tunnel on Bare Street is lost in the same way.
2. **Undoing a pick in one tab wipes out a challenge's newer drawing from another.**
   - *Input:* In tab A, set a vent on tile 12 in Quiet Night, and pick Bare Street. In tab B, pick Quiet Night, add a vent on tile 25, and close it. In A, press Undo and Redo, and then pick Quiet Night.
   - *Right answer:* Both vents are there, since B changed that drawing last. A only went to the street and came away again.
   - *What it did:* Only the vent on tile 12 is left, and nothing brings the other back.
3. **Conga Line is won by lids that hop at the same moment.**
   - *Input:* In Conga Line, dig row 5 from tile 19 to tile 24, set a grate on tile 19 and 80 kg lids on tiles 21 to 24, and run a trial.
   - *Right answer:* "Not yet", with a best run of 3. The lids on tiles 24, 23 and 22 hop in turn, and then those on 22 and 21 hop together, in step 1,333. README.md says that "Lids that hop at the same moment break the run", and the hint asks for "one after another".
   - *What it did:* Hops goes from 12 to 14 as In turn goes from 3 to 4. It says "Won with 26 tiles. Best run: 4 in turn", and keeps that record for good. Several of 105 winning drawings that I generated win this way. A comment in dance.stet lets the latest lid hop again, so the owner might change the rule instead.
4. **Pinching to zoom with Fill chosen destroys water.**
   - *Input:* Choose Dry, the Chorus Line and Fill, and pause. Put a finger on tile 13 of row 6, add a second 50 ms later, spread them, and let go.
   - *Right answer:* Only the view changes. Two fingers zoom, the drawing is as it was, and the world is paused.
   - *What it did:* Water falls from 1,024 to 960, and Air rises from 2,112 to 2,144, with nothing to undo. The dip that sealed a pocket has lost a tile of its water.

### For the owner to decide
- **A free street's drawing is easily lost.** Dig on Bare Street, look at a challenge, and pick Bare Street again: it's blank. Undo brings the drawing back, but not after a reload. README.md allows that, but a challenge's drawing does come back when it's picked, so a player may expect the same here.
- **Pump out calls a trial off,** and O is next to P, so a slip for Pause costs the trial. It's deliberate, but the ticket doesn't ask for it.
- **Holding P down toggles the pause** with each repeat of the key, so a long press can leave the world running.

### What else I tried, and found sound
- **The fluids,** in a native build of the same code. In 535 random drains of up to 100 tiles, capped, filled in or dug further when full, no lid moved in the second dry minute, or after pumping. Caverns that empty into one another came to rest too. Nothing panicked with all the ground dug out, in 20 minutes of Deluge, or in 56 storms with constant digging, filling, pumping and dragging of the cloud past the quays.
- **Trials.** A verdict was the same after losing the GPU and hiding the tab. I found no "No hops" win, in Quiet Night or Hush the Row, in which a lid rattled below the height of a hop.
- **The page.** The keys work after the focused control is disabled, and a stroke ends when it's let go outside the picture. The bars fit, with a refusal showing, in five windows from 320 by 568 to 1,150 by 501.
- I didn't try a real GPU, a real touch screen or the sound.
