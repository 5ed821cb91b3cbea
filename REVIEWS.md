# Reviews

## 2027-01-09, at 2812387
Tiles and rows are counted from 1. Each case starts with nothing saved, and was seen on the page in Chromium.

### Bugs, worst first
1. **Pinching to zoom in an older tab wipes out the drawing that another tab saved.**
   - *Input:* Open Quiet Night in tabs A and B. In B, set vents on tiles 12 and 25, and close it. In A, with Dig chosen, put a finger on the earth at tile 26 of row 4, add a second finger 50 ms later, spread them, and let go. Reload A.
   - *Right answer:* Both vents are there, as they are without the pinch. README.md keeps the drawing "that changed last", and A's never changed: its Undo is still disabled.
   - *What it did:* The vents are gone for good, and the kit reads "6 tiles, 2 vents". A tunnel on Bare Street is lost in the same way.
2. **Undoing a pick in one tab wipes out a challenge's newer drawing from another.**
   - *Input:* In tab A, set a vent on tile 12 in Quiet Night, and pick Bare Street. In tab B, pick Quiet Night, add a vent on tile 25, and close it. In A, press Undo and Redo, and then pick Quiet Night.
   - *Right answer:* Both vents are there, since B changed that drawing last. A only went to the street and came away again.
   - *What it did:* Only the vent on tile 12 is left, and nothing brings the other back.
3. **Conga Line is won by lids that hop at the same moment.**
   - *Input:* In Conga Line, dig row 5 from tile 19 to tile 24, set a grate on tile 19 and 80 kg lids on tiles 21 to 24, and run a trial.
   - *Right answer:* "Not yet", with a best run of 3. The lids on tiles 24, 23 and 22 hop in turn, and then those on 22 and 21 hop together, in step 1,333. README.md says that "Lids that hop at the same moment break the run", and the hint asks for "one after another".
   - *What it did:* Hops goes from 12 to 14 as In turn goes from 3 to 4. It says "Won with 26 tiles. Best run: 4 in turn", and keeps that record for good. Several of 105 winning drawings that I generated win this way. A comment in dance.stet lets the latest lid hop again, so the owner might change the rule instead.
4. **Pinching to zoom with Fill chosen destroys water.**
   - *Input:* Choose Dry, the Chorus Line and Fill, and pause. Put a finger on tile 13 of row 6, add a second 50 ms later, spread them, and let go.
   - *Right answer:* Only the view changes. Two fingers zoom, the drawing is as it was, and the world is paused.
   - *What it did:* Water falls from 1,024 to 960, and Air rises from 2,112 to 2,144, with nothing to undo. The dip that sealed a pocket has lost a tile of its water.

### For the owner to decide
- **A free street's drawing is easily lost.** Dig on Bare Street, look at a challenge, and pick Bare Street again: it's blank. Undo brings the drawing back, but not after a reload. README.md allows that, but a challenge's drawing does come back when it's picked, so a player may expect the same here.
- **Pump out calls a trial off,** and O is next to P, so a slip for Pause costs the trial. It's deliberate, but the ticket doesn't ask for it.
- **Holding P down toggles the pause** with each repeat of the key, so a long press can leave the world running.

### What else I tried, and found sound
- **The fluids,** in a native build of the same code. In 535 random drains of up to 100 tiles, capped, filled in or dug further when full, no lid moved in the second dry minute, or after pumping. Caverns that empty into one another came to rest too. Nothing panicked with all the ground dug out, in 20 minutes of Deluge, or in 56 storms with constant digging, filling, pumping and dragging of the cloud past the quays.
- **Trials.** A verdict was the same after losing the GPU and hiding the tab. I found no "No hops" win, in Quiet Night or Hush the Row, in which a lid rattled below the height of a hop.
- **The page.** The keys work after the focused control is disabled, and a stroke ends when it's let go outside the picture. The bars fit, with a refusal showing, in five windows from 320 by 568 to 1,150 by 501.
- I didn't try a real GPU, a real touch screen or the sound.

## 2027-01-09, at d907d8f
The code hasn't changed since the review above, so its bugs stand, and I looked elsewhere. Tiles and rows are counted from 1. Each case starts with nothing saved, and was seen on the built page in Chromium. Times are the world's.

### Bugs, worst first
1. **Pinching to zoom moves the cloud, if the first finger lands above the street.**
   - *Input:* At 375 by 740, pick the Chorus Line. At once put a finger on the houses, three tiles above tile 16, add a second finger 50 ms later, spread them, and let go. Wait 20 seconds.
   - *Right answer:* Only the view changes, since two fingers zoom. Without the pinch, the cloud stays over the grates, Hops is 10 and the best run is 5.
   - *What it did:* The cloud flies from tile 5 to the first finger, and stays there. Hops is 0, and there's nothing to undo. In Dry, such a pinch also lets a few drops fall. On an upright phone, over half of the picture does this, whatever the tool.
2. **A lid hops later than the limit for coming to rest, in a small drain and in a large one.**
   - *Input:* Choose Dry and Bare Street, and pause. Dig rows 2 and 3 from tile 11 to tile 33, and set a grate on tile 19 and a vent on tile 33. Play 15 seconds of Deluge and 15 of Dry, and pause. Click Lid on tiles 19 and 33. Dig tile 33 down to row 8, row 8 from there to tile 2, and row 9 from tile 2 to tile 8. Click Lid on tile 2, which makes 98 tiles. Unpause, and touch nothing.
   - *Right answer:* No lid leaves its seat after 60 seconds. README.md promises that for "any drain of up to 100 tiles", and two minutes for a larger one.
   - *What it did:* Nothing hops for 39 seconds, and then Hops rises at 39, 41, 48 and 61.5 seconds. It depends on the exact timing: 5 of 10 tries, with 15 to 25 seconds of Deluge, had a hop after 60 seconds. In a native build, a like drain of up to 100 tiles had a lid off its seat at 74 seconds.
   - *The large one:* Do the same with rows 2 to 4 from tile 4 to tile 35, the vent on tile 35, and 30 seconds of Deluge and 20 of Dry. Then put lids on tiles 19 and 35, and dig tile 35 down to row 7, row 7 to tile 2, and rows 8 and 9 from tile 2 to tile 29. With the lid on tile 2, that's 196 tiles. Its first hop came at 133 seconds, in one of three timings.
3. **The mouse goes on digging after its main button is let go, if the right one is down.**
   - *Input:* On Bare Street, with Dig chosen, press the left button on tile 10 of row 4. Press the right button, let go of the left, and move to tile 20.
   - *Right answer:* Only tile 10 is dug. The right button by itself moves the view, and never digs.
   - *What it did:* It digs all 11 tiles, as one step for Undo.

### For the owner to decide
- **Getting a free street's drawing back costs a challenge's.** Dig on Bare Street, pick Quiet Night, and set vents on tiles 12 and 25. Only Undo brings the tunnel back, and its three steps take both vents on the way. Pick Quiet Night again: it's blank, and Redo is disabled. Each step follows README.md, but a player can't keep both.
- **Air that's trapped in a pause stays gray.** Pause, and click Lid on a dry drain's only vent. Trapped air counts all of its air, but it looks almost the same as a vented drain beside it until the pause ends. README.md says that the glow fades in, but also that gray air has a way out, and Pump out does glow at once.
- **A challenge is tiny in a window that's both narrow and short,** such as half of a phone's screen. The bar goes beside the picture, which is 120 pixels wide at 360 by 380, or 3 pixels to a tile, and 80 wide at 320 by 454.
- **The picture drops by 32 pixels when the figures grow long enough to wrap.** That's within a minute of Cloudbursts at 320 by 568, and within 200 seconds of Deluge at 844 by 390 with a mouse.

### What else I tried, and found sound
- **The fluids,** in a native build of the same code. In 400 random caverns that empty into others, and 59 mazes of 137 to 291 tiles, every lid came to rest in time, so bug 2 took a search. No lid of those mazes moved in the 10 seconds after pumping. In 80 drains with only an outfall and a lid, rain at the quay lifted nothing.
- **Saving.** Leaving the page and coming Back lost nothing, with or without the browser's cache of pages. In an older tab, a refused click, a trial, Pump out and Start over on an untouched street all left another tab's drawing alone. A full store gives a notice.
- **The page.** With a touch screen's larger buttons, no control, figure, verdict or refusal overlapped another in 13 windows. Labels follow their lids when zoomed, and the world survives a picture of no height. Memory was level over 450 fresh starts, and a step took about 7 ms with nearly all the ground dug and flooded.
- Touches were emulated, and the GPU was software. I turned the sound on, but didn't hear it.
