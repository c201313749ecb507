# One Thread, Many Pegs

One thread skips among the pegs of a wooden frame. From each peg it takes the chord that best supplies the darkness that a drawing still lacks, until a picture comes out of straight lines. It's written in Stet, and needs a browser that has WebGPU.

    stet run     # serves it at http://127.0.0.1:8080
    stet test
    stet prove

- **Watch.** Left alone, it winds one picture after another. At a slow pace, or paused, a fan of rays shows the score of every move that would help. Scroll or pinch to see single threads, and turn on the sound to hear them plucked.
- **Paint, erase or stress** a detail while it winds, and the thread answers. Start from a blank, a ready-made picture, or a photo of your own, which never leaves the browser.
- **Choose a frame or trace your own,** set and pull pegs, and choose where the thread is tied on.
- **Move a peg** that won't go where the template says. It keeps its number, and the thread stays on.
- **Make it by hand.** Step through the peg sequence on the board, and download it with a full-size template.
- **Keep your pieces.** The page comes back to your last one. The shelf holds others, and a file takes one to another browser.

## Limits

- **The tools on the board need a pointer.** That's the four brushes, setting, pulling and moving pegs, tracing a frame, tying on, zooming and panning. The panel works from a keyboard.
- **A peg can't stand on about the outer 4 mm of the wood.** The page says that such a spot is off the frame.
- **A brush does nothing while its middle is off the board,** even if its circle reaches into the picture. The board is 512 mm square, so some of the wood is off it.
- **The slightest drag with Move counts.** A shaky click can move a peg by a few millimeters, which Undo takes back.
- **On a small frame, asking for more pegs can give fewer,** since any that would stand too close to another are left out.
- **Paint that a halted thread can't reach stays unwound.** The thread never jumps to another peg, and stops when no chord from its own helps. On a blank cloth, one dab of a small brush isn't enough to draw it, but a short stroke is.
- **No rule can always tell a photo's paper from its picture.** When its tones are stretched, the tone that becomes black is at most half as light as the one that becomes white. So a deep shadow still counts as picture, and a pale photo stays pale. A nearly flat one isn't stretched.
- **An SVG isn't taken as a photo.** Save it as a PNG or a JPEG first.
- **Crowded pegs' numbers may overlap on the template.** Where pegs stand in a single row, their numbers have half a millimeter of clear paper between them, and go on both sides of the row if they must. There may be no room for that in a cluster, where rows cross, or where they run within about 12 mm of each other. A number is then still nearest to its own peg, and no smaller, and the downloaded sequence gives every peg's spot.
- **On the board, the current peg's number can cover a neighbor's.**
- **Choosing the step that an old tab is already at moves the shelf's place to it,** but doesn't replace the piece that's kept unasked.
- **Pieces are kept in one browser, for one address.** Clearing the site's data or closing a private window loses them, and a browser may clear a site that's seldom used. Download a piece that matters.
- **Only one piece is kept unasked.** Starting another of your own replaces it, in any tab, so put the first on the shelf. If two tabs write it within a few milliseconds, either may win.
- **A reload loses** the last second's changes at most, any offer of Undo, and whatever the browser had no room for. That includes a removed piece whose Undo is waiting for room. It also resets the tool, the pace, the zoom and the sound.
- **A refused Keep is reported only while the shelf is open.** Wait for the piece to be listed before closing it.
- **The shelf holds as much as the browser allows,** at about half a megabyte a piece. A shelf piece can't be renamed or written over, so keep the new one and remove the old.

## The rules

The board is 512 mm square, in cells of 2 mm. Each cell has the light that the drawing wants, the light that the thread has left, and a weight. The *mismatch* adds up the squares of the differences inside the frame, by weight. A move is *legal* if its chord, rounded up, is at least 20 mm long and hasn't been wound in either direction.

The *loom* is the pegs, the drawing, the wound thread and the spool. These are **proved** of it, in site/src/rules, for any pegs, drawing and spool:

1. A new loom has the pegs, the thickness, the drawing and the spool that it was given. After that its pegs never change, and its list of visits only grows. Moving a peg makes another loom, as in 20, of which all of these hold too.
2. Each chord begins where the last ended, and is legal. That's so even after a piece is opened or a peg is moved.
3. Each new chord is the best-scoring legal move from its peg. A tie goes to the lowest-numbered peg.
4. A chord's score is exactly what it takes off the mismatch, so every new chord brings the picture closer.
5. The loom refuses to wind only when no legal move scores above zero, or when the spool can't pay for the best one. It then changes nothing.
6. The spool is never overdrawn. What's on it and what's between the pegs add up to what was supplied, with each chord rounded up to a millimeter.
7. The light in every cell is just what comes of following the list of pegs over a bare cloth. The cells that count for a chord run from one peg to the other, and each has its middle within 2 mm of the straight line.
8. A touch of a brush never changes the wound thread, a cell outside its circle, or a cell outside the frame. In every other cell, paint darkens the drawing and adds weight, and stressing adds weight alone. Erasing lightens the drawing, and both it and relaxing bring the weight back toward the plain one. None of them passes its limit, and a value that's at the limit stays there.

These are **proved** of the page's functions, for a piece of any size. Those about its state rest on Stet's model of a page, which is experimental. The *place* is the chord that a maker has got to in the guide, and the *link* ties a piece to its copy on the shelf. "Where the brief was silent" says when a piece is the artist's *own*.

9. The rows of the sequence are the whole list of visits, in order. The text for downloading ends with every peg's spot and then those rows. The length of thread that's worked out is enough for the straight chords, though the turns around the pegs take more.
10. The strands that the scene is given to draw are the listed chords, one each and in order. The studio has them all, with the newest ending at the needle, and the guide has those up to its step. This leaves out the seconds in which the tour takes a piece down.
11. Pausing, the pace, a dye, topping up, opening or closing the guide, and a press, drag or lift with a brush or with Look all leave the wound thread on. Winding only adds to it, and adds nothing while it's paused. The thread halts only for one of the two reasons in 5. A brush's stroke that changes a cell makes the drawing the artist's own, and has a halted thread look again. One that changes none does neither, and isn't counted as a change.
12. Unwinding, or a new picture, thickness or spool, leaves the thread tied to the same peg. So does setting or pulling other pegs. Unwinding, a new tie, and changing the pegs or the frame keep all of the drawing, with its weights.
13. Opening the guide pauses the thread, ends the tour and puts Look in the hand. Closing it gives back the tool that was put down, and a new drawing or an Undo closes it. The tour doesn't replace a piece that's paused or unfinished. The compiler also checks that no control in the guide's panel winds, unwinds, brushes or unpauses the piece, moves a peg, or changes the tool.
14. Choosing a step makes it the place, and the guide opens there, or at the last chord if there's none. Winding, brushing, topping up, and opening or closing the guide leave the place alone. The compiler also checks that only the guide's panel chooses a step.
15. When a change that's made all at once takes a chord off the artist's own piece, its loom and place are first set aside for Undo. A change that's made bit by bit sets aside at most one piece, which is the one from before it began.
16. Reading a file gives only a piece that has 2 to 400 pegs, all on the board, legal chords, no more thread wound than supplied, and no place past its last chord. If it's halted, that's for a true reason in 5.
17. A piece that keeps those rules reads back from its file with the same outline, pegs, sequence, thread, spool and place, and with the same drawing, weight and light in every cell. Only its frame could have it refused.
18. Opening a piece puts up its loom and place, ends the tour, and pauses it unless it had halted. A step in the guide is passed on only to the linked shelf piece, and only if that was kept with enough chords, going by the link.
19. A name for the shelf is accepted just when it has 1 to 40 characters and isn't among the names that were read from the shelf. The new piece is ordered as the latest of them. The compiler also checks that only Remove calls the function that erases, and only the guide's panel the one that moves a shelf piece's place. That doesn't rule out writing over a piece or its place.
20. A peg is moved just when its spot is a new one that the frame allows, over 3 mm from every other peg (4 mm, rounded up), with every wound chord still legal and paid for. That peg then stands there. The sequence, every other peg and all their numbers, the drawing, the thread supplied, the place, any link and any pause stay as they were. A halted thread looks again, the tour ends, and the earlier loom and place are set aside for one Undo.
21. If the spot is refused, or is the peg's own, then the loom, any halt, the place, the link and the tour stay as they were, and nothing is set aside for Undo. Pressing or dragging with Move leaves the loom alone, and the function that puts the peg down can move only the one that was held.

Each of those is about one call of one function, and only if it returns. No proof says that the page can't panic, what the rest of a click or a gesture does, what the page shows, or what the GPU draws. So these are **only tested**:

- That each control calls the right function, and that the guide's list and the downloaded file show the rows and the length of thread in 9.
- That the GPU draws the strands in 10, and that a peg and the needle are put in the right places. For twelve pegs, a test reads the downloaded sequence, and looks in the guide's picture for thread between every two that aren't neighbors. For a real piece of 5,800 chords, another compares the screen's darkness with what that sequence gives, in 25 patches. It would miss a few chords among so many.
- That the page stays paused, with Look in the hand, for as long as the guide is open. That's checked after every event in every page test.
- That a chord hides the right share of its cells, how far one touch of a brush moves a cell, and that a stroke's touches land where the pointer went.
- That Unwind, Undo and the rest make their changes as in 15, that the piece that's set aside is then offered, and that Undo puts all of it back. So is that a stroke of the peg tool or a drag of the slider is one change, that replaced work gets an offer, and that no other piece does. That each offer can be reached is tried in five windows, with up to about twenty at once.
- Which peg a press takes, which spots the frame allows, which millimeter a peg lands on, and what's shown during the drag. So is that lifting the pointer puts the peg down and does nothing more, that a click, a pinch or an interrupted drag changes nothing, the reason that's given for a refusal, and that a move's Undo is shown and works.
- That taking the thread off clears the place, that a place is never past the last chord, and how far Tie on reaches.
- That every piece which the page makes keeps the rules in 16 and has a frame that's let through, so that it can be opened again. So is that opening it puts up its frame, dye and other settings, that the same cells are inside the frame, that a halted piece comes back halted, and so that it winds on as it would have. Noticing damage rests on a CRC-32, and is only tested too.
- All that's to do with the browser's storage: what's kept and when, that nothing writes over a shelf piece, the link, the shelf's list, two tabs, a full browser and a damaged piece. So is that only a real change replaces the piece that's kept unasked. One test follows that piece, and another compares the shelf with a plain model, while two tabs work by turns. Two tabs pressing Keep in the same millisecond was only tried by hand, and a browser that refuses to be read wasn't tried.
- That the peg to go to is the one marked in the guide's list, and is wholly in view whenever the guide opens or steps. That's tried in five windows, from a desktop's to a small phone's.
- That each peg's number, on the template and on the board, is nearer to that peg than to any other. So is that the template's stand apart, which takes the face to be no wider than Verdana, and that the board's are in the window.
- That the page keeps winding until the loom refuses, that the tour ends once the artist changes the piece and not for a stroke that changes nothing, and all the rest: frames, placing pegs, photos, the template, and what else is drawn.

No test listens to the sound. The shaders have only been run on a software GPU.

## Moving a peg

With Move in the hand, press within 4 mm of a peg, which takes the nearest, drag it, and let go. A finger works too. Two things must always hold:

- A move never changes the sequence that's been wound, a peg's number, or any other peg.
- A move that isn't made changes nothing.

And these are its rules:

- **During the drag,** two lines cross where the peg will land, unless that's off the frame, and nothing changes. The peg then stands where one that was set there would.
- **Every chord that visits the peg** runs to its new spot. The spool pays for any extra length, and gets back any that's saved. The place, any link to the shelf and any pause all stay, and a halted thread looks again.
- **The new spot** has to be inside the frame or on the wood, short of its outer 4 mm or so, and 4 mm from every other peg, rounded up. The thread's own rules still hold too, so no wound chord may come out under 20 mm, and the spool has to pay for it all. Otherwise the peg stays, and the page says why.
- **Nothing happens** if the press starts off a peg, never moves, turns into a pinch or is interrupted, or if the peg is let go at its own spot.
- **A move ends the tour, and the browser keeps it.** Each one gives one offer of Undo, on any piece, which puts back the piece as it was just before the peg was let go.
- **A piece on which a peg has been moved is the artist's own** until its thread comes off, even if the peg is moved back or the move is undone. So a reload never brings back a move that was taken back.
- The tour waits while a peg is held. If the piece is replaced or unwound meanwhile, the move is refused.

## Keeping pieces

A *whole piece* is its frame, pegs, drawing and weights (outside the frame too), thickness, dye, spool with any top-ups, sequence and place. Nothing leaves the browser but by a download. Four things must always hold:

- What the browser has kept of the artist's piece is replaced only when they really change or open a piece.
- A piece that comes back is the one that was kept, and winds on exactly as it would have.
- A shelf piece never changes, but for its place, and never goes unless it's removed.
- No file can put up a piece that breaks the rules.

The drawing may have been brushed, or a peg moved, since a chord was wound, so **a kept chord needn't be the best for today's drawing.** It has to be legal and paid for. Every new chord is the best.

- **Coming back.** Within two seconds of any change, the browser keeps the last piece on the easel that was the artist's own, and whether the guide was open on it. Opening the page puts that piece up, which isn't a change.
- **With two tabs, the latest real change wins,** such as a stroke, a step, a Keep or opening a piece. Opening or closing the guide never replaces a piece or a place, and nor does a control that leaves the piece as it was. The chords that a thread winds count from when the artist last changed the piece, or pressed Wind or a pace. So a thread that goes on by itself in an old tab, as when its guide closes, doesn't replace newer work.
- **A piece that comes back,** or is opened from the shelf or a file, ends the tour. It's paused if it was still winding, and otherwise says why it halted.
- **Keep** puts a copy on the shelf, under a name of 1 to 40 characters that isn't in use, whatever its capitals. Spaces at the ends are dropped. The shelf is the same in every tab, and lists the most recently kept first.
- **A piece that's been kept or opened is the artist's own** until its thread comes off. Until then, choosing a step also moves the place of the shelf piece that it was last kept as or opened from, if that has so many chords. A reload or an Undo keeps this link. A file has none.
- **Opening** a piece closes the guide, with Undo as for any replacement. **Removing** one leaves the easel alone, and offers Undo for ten seconds. Each offer gives its number of chords, or the name of the piece removed.
- **A file** that's damaged, isn't a piece or breaks a rule is refused with a message, and nothing changes.
- **If the browser can't keep something,** the page says so until it can, and what was kept before is unharmed. A kept piece that can't be read is reported, and the others still open.

### A piece's file

It's UTF-8 text, named piece.pegs. The first line is `One Thread, Many Pegs piece 1 `, where 1 is the form's version, and then in decimal the CRC-32, as in gzip, of all the bytes after that line's `\n`. Those are one JSON object:

| Field | Holds |
|-|-|
| `pegs` | 2 to 400 pairs `[x, y]`, in whole millimeters from the top left, each from 0 to 511 |
| `sequence` | The pegs visited, counted from 1, starting with the one that the thread is tied to |
| `place` | A chord from 0 to the last. It's left out if there's no place |
| `supplied` | All the thread put on the spool, with its top-ups, in millimeters, up to 2^56 |
| `reel` | The spool that unwinding goes back to: `tiny`, `small`, `medium` or `large`, from 100 m to 2,500 m |
| `thickness`, `dye` | The name in lower case, such as `medium` and `soot` |
| `drawing`, `weights` | 65,536 numbers each, for the cells in rows from the top left. The light wanted is from 0 to 1,000, and a weight from 8 to 64 |
| `outline` | The frame's 180 corners `[x, y]`, from 0 to 512, around at least 6,000 mm² |
| `peg_count` | The slider's number of pegs, from 12 to 300, which the next frame gets |
| `picture`, `shape` | The ready-made one's name in lower case. Each is left out if it's the artist's own. They only mark the button, and say whether there's work to offer back |
| `has_halted` | Whether the thread had stopped. The reason is worked out again, and a thread that could go on is paused |

## Where the brief was silent

- A spool that can't pay for the best chord stops the thread, which doesn't settle for a cheaper one. So topping it up gives what a longer spool would have.
- A halted thread looks again after each touch of a brush that changes a cell. A touch that changes none changes nothing: the piece doesn't become the artist's own, nothing is kept, and the tour goes on.
- Setting or pulling a peg, or changing the number of pegs, the frame, the picture, the thickness or the spool's size unwinds the thread. A dye is only for show.
- The thread stays tied where the artist tied it. It goes back to peg 1 if its own peg is pulled, or if a new frame or a new number of pegs replaces them all.
- With Tie on, a click more than 20 mm from every peg does nothing.
- Choosing a step in the guide, by the buttons, the slider or the list, gives the piece a *place*, and the guide reopens there. A piece with no place opens at its last chord. Taking the thread off clears the place.
- A piece is the artist's *own* if its drawing, frame or pegs are, if it has a place, or if it's been kept or opened or had a peg moved. Undo is offered for ten seconds when anything takes a chord off such a piece, or replaces the artist's drawing, their frame or all of their pegs. That includes Undo itself. It puts back the whole piece as it was, with its wound thread, dye and place, though not a pause. Any other piece gets no offer, but for a move.
- While Undo is on offer, it can be pressed. The newest offer stays at the top of the list and the oldest at the bottom, and the other offers and notices scroll between them.
- A stroke of the peg tool, or a drag of the slider for the number of pegs, is one change. Its one offer comes when it ends, and is of the piece as it was before the first peg changed. If that wasn't the artist's own, there's none.
- Opening the guide ends the tour, and "Show me another" starts it again. Closing the guide gives back the tool that was in the hand.
- The shelf and the files are behind the Shelf button, in the studio and the guide alike. The tour waits while the shelf is showing, so that Keep gets the piece that's in view.
- A character in a name is what a reader would count as one, such as an emoji or an accented letter.
- Undo puts a removed piece back under its own name even if that's been used since, so two can then share a name. It has the place that it had when it was removed.
- A Keep that there's no room for is refused. The easel's piece, a step and the Undo of a removal are tried again every second.
- A halted piece that's opened isn't paused, so it goes on at a brush or a top-up. Downloading a piece doesn't make it the artist's own.
- Unless the board is zoomed in, each of its numbers is wholly in the window. One that would be cut off goes to its peg's other side, or closer in. It shrinks only if other pegs leave it no such place.
- The piece holds still while the guide is open. A photo that's dropped then, or an Undo, closes the guide and puts up that piece.
- Paint adds some weight as well as darkness, since a thin stroke would hardly draw the thread otherwise. Erasing takes the extra weight off. The ready-made pictures come with their eyes and the like already stressed.
- A traced line may cross itself, and the frame holds all that it goes around.
- Cells outside the frame count for nothing, so a chord may cross a notch in it. They keep their paint and weight for the next frame.
- The screen draws a sparse web bolder than it is, and adds contrast. A real one will look softer.

## The code

It's all in site/src. rules/ has the loom, in whole numbers. studio.stet has the page's state, piece.stet what Undo puts back, losses.stet when it's offered, hand.stet the pointer's tools, pegging.stet where a peg may go, winder.stet the pace, and pattern.stet the written sequence and the template. piece_file.stet has a piece's file, memory.stet the piece that's kept unasked, shelf.stet the shelf, and vault.stet the browser's storage. scene/ draws, panel/ has the controls, and pictures/ makes the drawings.

The page uses Stet's look, icons, tabs, dialog, toasts, tooltips, uploads and gestures. It leaves extra/zoomable, which scales markup and would blur the canvas, and extra/data_table, since the sequence and the shelf are each one list with nothing to sort. It leaves extra/undo too, since there's no history of steps: wound thread is meant to stay, and only a replaced or removed piece can be brought back. And it uses Storage's files in place of storage.records, which would show a piece before it was safely kept, and rewrite all of it at each step.
