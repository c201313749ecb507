# Reviews

## 2027-01-09, after "Move a peg"

Spots are in millimeters from the left and the top. "Cat" is the finished piece of the ticket's cases.

### Bugs

**1. A click on the wall, which paints nothing, overwrites the piece that the browser had kept.**

- *Input.* Choose Blank, paint a stroke, and let it wind. Press "Show me another", and let the Undo run out. A reload now brings the painted piece back, as it should. Press "Show me another" again. With Paint, which is in the hand whenever the page opens, click once at (10, 10), on the wall outside the frame. Wait two seconds, and reload.
- *Right answer.* The painted piece comes back. The click changed no cell: the downloaded drawing and weights are the same before and after it. So the ready-made piece isn't the artist's own, and README.md says that the browser keeps the last one that was.
- *What happened.* The ready-made Sailboat came back, with its button no longer marked. The painted piece was gone for good, with no warning and no Undo. The wall at (500, 500) takes the mark off the button too, but the wall beyond the board's 512 mm doesn't.
- *With two tabs,* it loses work in progress. Have Cat as the kept piece in both. In the second, move peg 66 to (450, 230), go to chord 40, wait, and close the tab. Click the wall at (10, 10) in the first, and reload. Peg 66 is back at (505, 217), and the place is gone, though the move and the step were the latest changes.

**2. A peg can't be moved onto the outer part of the wood, and the page says that the spot is off the frame.**

- *Input.* Wind the Cat picture in the Square, and move peg 73 from (497, 256) to (507, 256).
- *Right answer.* It goes there. The ticket and README.md allow a spot "on the wood or inside the frame". That spot is on the board, clear of the other pegs, and drawn as wood, as is the one beyond it.
- *What happened.* "Peg 73 wasn't moved, since that spot is off the frame." In the Circle it's the same for peg 37, from (434, 77) to (440, 71) or (441, 70). The wood is drawn out to 13 mm beyond the pegs, and about the last 4 mm of it are refused. Nothing is lost.

### For the owner to decide

Each of these was seen, and is deliberate or could be.

- **Should a shaky click move a peg?** On Cat, a press at (502, 217) that slipped by a third of a pixel moved peg 66 by 3 mm. There's an Undo, but a maker who misses it has a template that no longer matches their nails.
- **Should a move that's undone still replace the kept piece?** Move a peg on one of the tour's pieces, press Undo, and reload. The tour's piece comes back, and the artist's earlier one is lost unless it's on the shelf.
- **Should offers of Undo cover the board on a phone?** At 390 by 800, the offer for moving peg 1 lies over that peg, so it can't be nudged again until the offer goes. Four offers hide over three quarters of the frame's height.
- **Is 3.2 mm enough between two nails?** The 4 mm is rounded up, so peg 66 can go to (504, 220), beside peg 67 at (505, 223). A file isn't held to any gap: one with two pegs on one spot, and another off the frame, opens without a word.
- **Should a peg be dropped if the page misses the button's release?** It stays held, and the next click, even one off every peg, moves it there. I saw this only by leaving out the release on purpose, and don't know how often a browser does.

### What was tried

The built site was driven in Chromium, in real time, with mouse and touch events. Nothing else went wrong in these:

- The moves of the ticket's cases 1, 3 and 5; letting go over the panel or a toast; a second button or a pinch during a drag; undoing the older of two moves, and then that Undo.
- A separate model of the loom. It agreed on all 116 chords wound after two moves and two strokes, and on the halt, the spool, the likeness and the thread asked for. The sequence and the template matched the piece's file.
- Seventy random steps of moving, undoing, keeping, reloading, and changing frames and pegs. Each of the 26 moves changed its one peg alone, and each that wasn't made changed nothing.
- Files that were cut short, doubled, empty or given other line ends; odd names for the shelf; two tabs.
- A move on 400 pegs and 76,621 chords, which took under a second.

Not tried: photos, a full browser, sound, a real phone or GPU, and any other browser.

Five slips were planted together in a copy, and `stet prove` still passed: halving the thread that the download asks for, opening a piece with the wrong frame and dye, writing over a shelf piece and its place on opening it, unwinding after a refused move, and ending the tour when a held peg's piece has changed. README.md now says that the proofs don't cover those.

## 2027-01-09, a second look

This one went where the first didn't: photos, a full browser, sound, traced frames and small windows. The code hasn't changed, so the two bugs above are still open. Spots and "Cat" are as above.

### Bugs

**1. A few quick changes push the Undo for the finished piece out of the window.**

- *Input.* In a window of 844 by 390, as on a phone held sideways, paint on Cat from (200, 200) to (300, 220), and let it finish at 4,049 chords. At the Steady pace, try the six frames a second apart: Square, Arch, Hexagon, Heart, Flower and Circle.
- *Right answer.* The offer for the 4,049 chords can be seen and pressed, or scrolled to. It's six seconds old, and README.md says that Undo is offered for ten.
- *What happened.* Five offers show, each for "Your piece of 1 chord". The one that matters is below the window's edge, and a swipe doesn't scroll the list. A pointer can't reach it while the newer ones are there. It's the only way back, since a reload brings up the new piece.
- *At 1280 by 800* it takes eleven changes, such as clicks with Pegs or presses of an arrow key on the slider for the number of pegs, at Fast. The wheel doesn't scroll the list either. F8 and twenty presses of Tab reach the button, which works but stays out of sight.

**2. A brush does nothing when its middle is on the outer wood at the top, bottom or sides.**

- *Input.* On Blank in the Circle, with Paint at its largest, 48 mm, click at (256, 515). That's on the wood, 7 mm beyond the pegs.
- *Right answer.* The cells that are inside both the brush's circle and the frame darken, as README.md's rule 8 has it. The circle reaches 41 mm into the picture. A click at (439, 439), which is as far beyond the pegs, changes 700 cells, and one at (256, 511) changes 790.
- *What happened.* No cell changed. It's the same at (256, -3), (-3, 256) and (515, 256), and for a stroke of Erase on Cat from (200, 515) to (310, 515). Nothing is lost.

**3. Some pegs' numbers are run together or cut off.**

- *Input.* With the slider at 288 pegs, trace a square from (106, 106) to (406, 406), and download the template. Or open Cat's guide at chord 45, "71 → 217", in a window of 360 by 800.
- *Right answer.* Each number stands whole and by itself, since a maker finds the pegs by them.
- *What happened.* The template's bottom edge reads "190189188187186185184183", and six pairs overlap, such as 181 and 182. A traced circle 320 mm across has 27 such pairs, and the six ready-made frames have none. On the board, the window's edge cuts off 5.6 pixels of "217", which is most of the 2. It cuts that digit at 412 by 915 and 768 by 1024 too. The panel's number is right.

### For the owner to decide

Each of these was seen, and is deliberate or could be.

- **Should closing the guide in an old tab overwrite newer work?** Keep Cat, and leave its guide at chord 40. In a second tab, go to chord 900, move peg 66, and close the tab. In the first, press Studio and reload. The move is gone, and the guide is at 40 while the shelf says 900. One press of Next puts the shelf back to 41, with no warning.
- **Should Remove warn when its Undo has no room?** With the browser over its quota, I removed a piece and pressed Undo. It didn't come back, and a reload lost it. README.md names this gap, but the page only says "Download the piece, or make some room", and the removed piece can't be downloaded.
- **Should a refused Keep be reported once the shelf has closed?** Type a name that's in use, press Enter, and close the shelf at once. Nothing is kept, and nothing says so, even on reopening it. I saw this with 117 pieces. The refusal takes 0.1 s to come with 5, and 0.3 s with 60.
- **Should a photographed line drawing keep its paper white?** For a thin dark ring on paper that shades from 240 to 208 out of 255, the dimmer side of the paper came out nearly black. The thread spent 3,155 chords on what looks like a shaded ball.
- **Should asking for more pegs ever give fewer?** On a traced square of 250 mm, the slider at 240 gives 239 pegs, at 288 gives 178, and at 300 gives 166.
- **Should "Use a photo…" take an SVG?** It asks for any image, and then says that an SVG "couldn't be read as a picture".

### What was tried

The built site was driven in Chromium, in real time. Only the run for the board's numbers and a lost GPU had WebGPU, in software. The others went by the page's text and its downloads. Nothing else went wrong in these:

- Made-up photos: JPEG, PNG and WebP, from one pixel to 108 million, a panorama, a clear background, four EXIF orientations, the same one twice, and one dropped on the guide and then undone. An empty file, one cut short, and other files of up to 3 GB were refused, in 11 s at worst.
- A full browser, one that blocks storage, and one whose data is cleared while the page is open.
- A shelf of 120 pieces, which listed in under a second and kept one in under two. A double click on Remove removed just one.
- Eight traced frames, among them a figure of eight, a double loop and one drawn off the board. Each came back from its file byte for byte, as did the ready-made six.
- Cat on the 100 m spool, with a reload before each top-up. It wound the same 4,037 chords as on the 2,500 m spool.
- All ten pieces of the tour with the sound on, which started 935 notes from 196 to 1,397 Hz, and none once it was off.
- A pinch with Paint, Pegs, Frame and Tie on; the guide by keyboard; and a lost GPU, after which the scene was drawn again.

Not tried: a camera's own photos, listening to the sound, a real phone or GPU, and any other browser.
