# Reviews

## 2027-01-09, after "Move a peg"

Spots are in millimeters from the left and the top. "Cat" is the finished piece of the ticket's cases.

### Bugs

**1. A click on the wall, which paints nothing, overwrites the piece that the browser had kept.**

- *Input.* Choose Blank, paint a stroke, and let it wind. Press "Show me another", and let the Undo run out. A reload now brings the painted piece back, as it should. Press "Show me another" again. With Paint, which is in the hand whenever the page opens, click once at (10, 10), on the wall outside the frame. Wait two seconds, and reload.
- *Right answer.* The painted piece comes back. The click changed no cell: the downloaded drawing and weights are the same before and after it. So the ready-made piece isn't the artist's own, and README.md says that the browser keeps the last one that was.
- *What happened.* The ready-made Sailboat came back, with its button no longer marked. The painted piece was gone for good, with no warning and no Undo. The wall at (500, 500) takes the mark off the button too, but the wall beyond the board's 512 mm doesn't.
- *With two tabs,* it loses work in progress. Have Cat as the kept piece in both. In the second, move peg 66 to (450, 230), go to chord 40, wait, and close the tab. Click the wall at (10, 10) in the first, and reload. Peg 66 is back at (505, 217), and the place is gone, though the move and the step were the latest changes.

**2. A peg can't be moved onto the outer part of the wood, and the page says that the spot is off the frame.**

- *Input.* Wind the Cat picture in the Square, and move peg 73 from (497, 256) to (507, 256).
- *Right answer.* It goes there. The ticket and README.md allow a spot "on the wood or inside the frame". That spot is on the board, clear of the other pegs, and drawn as wood, as is the one beyond it.
- *What happened.* "Peg 73 wasn't moved, since that spot is off the frame." In the Circle it's the same for peg 37, from (434, 77) to (440, 71) or (441, 70). The wood is drawn out to 13 mm beyond the pegs, and about the last 4 mm of it are refused. Nothing is lost.

### For the owner to decide

Each of these was seen, and is deliberate or could be.

- **Should a shaky click move a peg?** On Cat, a press at (502, 217) that slipped by a third of a pixel moved peg 66 by 3 mm. There's an Undo, but a maker who misses it has a template that no longer matches their nails.
- **Should a move that's undone still replace the kept piece?** Move a peg on one of the tour's pieces, press Undo, and reload. The tour's piece comes back, and the artist's earlier one is lost unless it's on the shelf.
- **Should offers of Undo cover the board on a phone?** At 390 by 800, the offer for moving peg 1 lies over that peg, so it can't be nudged again until the offer goes. Four offers hide over three quarters of the frame's height.
- **Is 3.2 mm enough between two nails?** The 4 mm is rounded up, so peg 66 can go to (504, 220), beside peg 67 at (505, 223). A file isn't held to any gap: one with two pegs on one spot, and another off the frame, opens without a word.
- **Should a peg be dropped if the page misses the button's release?** It stays held, and the next click, even one off every peg, moves it there. I saw this only by leaving out the release on purpose, and don't know how often a browser does.

### What was tried

The built site was driven in Chromium, in real time, with mouse and touch events. Nothing else went wrong in these:

- The moves of the ticket's cases 1, 3 and 5; letting go over the panel or a toast; a second button or a pinch during a drag; undoing the older of two moves, and then that Undo.
- A separate model of the loom. It agreed on all 116 chords wound after two moves and two strokes, and on the halt, the spool, the likeness and the thread asked for. The sequence and the template matched the piece's file.
- Seventy random steps of moving, undoing, keeping, reloading, and changing frames and pegs. Each of the 26 moves changed its one peg alone, and each that wasn't made changed nothing.
- Files that were cut short, doubled, empty or given other line ends; odd names for the shelf; two tabs.
- A move on 400 pegs and 76,621 chords, which took under a second.

Not tried: photos, a full browser, sound, a real phone or GPU, and any other browser.

Five slips were planted together in a copy, and `stet prove` still passed: halving the thread that the download asks for, opening a piece with the wrong frame and dye, writing over a shelf piece and its place on opening it, unwinding after a refused move, and ending the tour when a held peg's piece has changed. README.md now says that the proofs don't cover those.
