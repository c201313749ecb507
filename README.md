# One Thread, Many Pegs

This page turns a picture into string art that you can make by hand. One thread skips among the pegs of a wooden frame, and from each peg it takes the straight *chord* that best supplies the darkness that the picture still lacks. You get a template for the nails, and the sequence of pegs to wind.

You can start from a ready-made picture, a photo or a blank cloth, and paint on it while the thread winds. You can also just watch, since the page winds one picture after another if it's left alone.

## Make your first piece

The page is written in Stet, and needs a browser that has WebGPU. Run this in the project's folder, and open http://127.0.0.1:8080.

    stet run

1. Choose **Cat**, and then **Fast**. The thread stops at 4,037 chords, with 1,151 m on the spool and a likeness of 93%.
2. Press **Make it by hand**, which opens the *guide*. Drag its slider all the way left, to chord 0, and it says "Tie on at 1".
3. Press the right arrow, **Next chord**. The guide says "1 → 113", and lights that chord on the board.
4. Press **Template** to download peg-template.svg. Print it at full size, which is 544 mm square, and hammer a nail through each numbered dot.
5. Press **Sequence** to download peg-sequence.txt. It asks for "288 pegs, and 1349 m of thread", gives every peg's spot, and then lists the pegs to wind. Its first row is:

       1  113  236  117  239  120  242  123

Tie the thread to peg 1, and follow the numbers. If you step through the guide as you go, the page comes back to the same chord on another day.

For a piece of your own, go back to **Studio**. Press **Use a photo…**, or drag in the frame to paint, and use **Stress** on a detail that matters. You can also choose or trace a frame, and set, pull or move its pegs. **Shelf** keeps a piece under a name, or downloads it for another browser. Nothing leaves your browser but by a download.

While you watch, scroll or pinch to see single threads, and turn on the sound to hear them plucked. At a slow pace, or paused, a fan of rays shows the score of every move that would help.

## What's proved, and what's only tested

How the thread chooses its chords, and when it stops, is proved for any pegs, drawing and spool. So is that the sequence lists just the pegs that it visited, that a brush or a moved peg leaves that sequence alone, and that no file gives a piece with an illegal chord.

What the screen shows is only tested. So are frames, photos, the template, all that the browser keeps, and that each control calls the right function. No test listens to the sound, and the shaders have only been run on a software GPU.

Each proof is about one call of one function, and only if that returns. None says that the page can't panic, or what the rest of a click or a gesture does. Those about the page's state rest on Stet's model of a page, which is experimental. The rules below say which are proved, in that sense.

## The rules

The rest of this file is for looking things up. A *whole piece* is its frame, pegs, drawing and weights (outside the frame too), thickness, dye, spool with any top-ups, sequence and place. The *place* is the chord that a maker has got to in the guide. A point on the board is a *spot*, and the piece that's showing is on the *easel*.

### Winding

The board is 512 mm square, in cells of 2 mm. Each cell has the light that the drawing wants, the light that the thread has left, and a weight. The *mismatch* adds up the squares of the differences inside the frame, by weight. A move is *legal* if its chord, rounded up, is at least 20 mm long and hasn't been wound in either direction. The *loom* is the pegs, the drawing, the wound thread and the spool.

These are proved:

- A loom starts with the pegs, thickness, drawing and spool that it's given. Its pegs never change and its sequence only grows, so moving a peg makes another loom.
- Every chord begins where the last ended and is legal, even after a piece is opened or a peg is moved.
- Each new chord is the best-scoring legal move from its peg, and a tie goes to the lowest-numbered peg. Its score is exactly what it takes off the mismatch, so it brings the picture closer. An older chord needn't be the best for a drawing or a peg that has changed since.
- The thread halts only when no legal move scores above zero, or when the spool can't pay for the best one. It doesn't settle for a cheaper chord, and halting leaves the loom as it was.
- The spool is never overdrawn. What's on it and what's between the pegs add up to what was supplied, with each chord rounded up to a millimeter.
- The light in every cell is just what comes of following the sequence over a bare cloth. The cells that count for a chord run from one peg to the other, and each has its middle within 2 mm of the straight line.
- Nothing is wound during a pause. The wound thread stays on through a pause, a new pace or dye, a top-up, opening or closing the guide, and a press, drag or lift with a brush or with Look.
- The scene is given the sequence's chords to draw, one each and in order. In the studio that's all of them, with the newest ending at the needle, and in the guide it's those up to the step. This leaves out the seconds in which the tour takes a piece down.

These are only tested:

- The page keeps winding until the loom refuses, and topping up the spool gives what a longer one would have.
- A chord hides the right share of its cells, and a dye is only for show.
- The GPU draws those chords, the pegs and the needle where they belong. That's checked chord by chord for twelve pegs. For 5,800 chords it's checked by the darkness of 25 patches, which would miss a few.

### Brushes and photos

These are proved:

- A touch of a brush never changes a cell outside its circle or outside the frame. In every other cell, Paint darkens the drawing and adds weight, and Stress adds weight alone. Erase lightens the drawing, and both it and Relax bring the weight back toward the plain one. None of them passes its limit, and a value that's at the limit stays there.
- A stroke that changes a cell makes the drawing the artist's own, and has a halted thread look again. A stroke that changes none does neither, and doesn't count as a change.

These are only tested:

- A stroke's touches land where the pointer went, and each moves a cell by the right amount. Paint adds weight because a thin stroke would hardly draw the thread otherwise.
- The ready-made pictures come with their eyes and the like already stressed.
- When a photo's tones are stretched, the one that becomes black is at most half as light as the one that becomes white. A nearly flat photo isn't stretched.

### Frames, pegs and unwinding

These are proved:

- Unwinding, or a new picture, thickness or spool, leaves the thread tied to the same peg. So does setting or pulling other pegs.
- Unwinding, a new tie, and changing the pegs or the frame keep all of the drawing, with its weights.

These are only tested:

- The thread comes off at Unwind or a new tie, when a peg is set or pulled, and when the number of pegs, the frame, the picture, the thickness or the spool's size changes.
- The thread goes back to peg 1 if its own peg is pulled, or if a new frame or a new number of pegs replaces them all. With Tie on, a click more than 20 mm from every peg does nothing.
- A traced line may cross itself, and the frame holds all that it goes around. Cells outside the frame count for nothing, so a chord may cross a notch in it.
- The frame allows a peg inside it, or on the inner part of its wood.

### Moving a peg

With Move in the hand, press within 4 mm of a peg, which takes the nearest, drag it, and let go. A finger works too.

These are proved, and the first two must always hold:

- A move never changes the wound sequence, a peg's number or any other peg.
- A move that isn't made changes nothing. That's proved of the piece, the tour and what's set aside for Undo, when the spot is refused or is the peg's own.
- A peg is moved just when its spot is a new one that the frame allows, over 3 mm from every other peg (4 mm, rounded up), with every wound chord still legal and paid for.
- That peg then stands there, and its chords run to it. The spool pays for any extra length, and gets back any that's saved. The drawing, the thread supplied, the place, any link to the shelf and any pause stay as they were, and a halted thread looks again.
- Pressing or dragging leaves the loom alone, and the function that puts a peg down can move only the one that was held.

These are only tested:

- During the drag, two lines cross where the peg will land, unless that's off the frame. Lifting the pointer puts the peg where one that was set there would stand, and does nothing more. If the spot is refused, the page says why.
- Nothing happens if the press starts off a peg, never moves, turns into a pinch or is interrupted. If the piece is replaced or unwound while a peg is held, the move is refused.

### The guide and its downloads

These are proved:

- Opening the guide pauses the thread and puts Look in the hand. Closing it gives back the tool that was put down. A new drawing, such as a dropped photo, closes it.
- Choosing a step makes it the place. The guide opens there, or at the last chord if there's no place. Winding, brushing, topping up, and opening or closing the guide leave the place alone.
- The rows of the sequence are all the pegs visited, in order. The text for downloading ends with every peg's spot and then those rows. The length of thread that's worked out is enough for the straight chords, though the turns around the pegs take more.
- The compiler checks that only the guide's panel chooses a step, and that no control there winds, unwinds, brushes or unpauses the piece, moves a peg, or changes the tool.

These are only tested:

- The piece stays paused, with Look in the hand, for as long as the guide is open, and its place is never past the last chord. Every page test checks that after every event.
- A step can be chosen by the buttons, the slider or the list. Taking the thread off clears the place. Opening a piece or undoing a change closes the guide.
- The guide's list and the downloaded file show those rows and that length of thread. The peg to go to is marked in the list, and is wholly in view whenever the guide opens or steps. That's tried in five sizes of window.
- Each peg's number, on the template and on the board, is nearer to that peg than to any other.
- On the template, the numbers of a single row of pegs have half a millimeter of clear paper between them, in a face no wider than Verdana. They go on both sides of the row if they must, and never shrink.
- Unless the board is zoomed in, each of its numbers is wholly in the window. One that would be cut off goes to its peg's other side or closer in, and shrinks only if other pegs leave it no such spot.

### The artist's own piece

Undo and the browser both look after a piece that's the artist's *own*. A piece is their own in any of these cases:

- They made its drawing, its frame or its pegs.
- It has a place.
- It has been kept on the shelf, been opened or had a peg moved since its thread last came off. A move counts even if it's undone or the peg is moved back, so that a reload never brings back a move that was taken back. Downloading a piece doesn't count.

### Undo

These are proved:

- When a change that's made all at once takes a chord off the artist's own piece, its loom and place are first set aside for Undo. A move sets aside the loom and place from before it, on any piece, for one Undo.
- A change that's made bit by bit sets aside at most one piece, which is the one from before it began.

These are only tested:

- Unwind and the rest make their changes in those ways. So Undo is offered when anything takes a chord off the artist's own piece, or replaces their drawing, their frame or all of their pegs. That includes opening a piece, and Undo itself. It's also offered for each move, and for removing a shelf piece. Nothing else gets an offer.
- An offer lasts ten seconds, and gives its number of chords or the name of the piece removed. It puts back the whole piece, with any link to the shelf, though not a pause. For a move, that's the piece as it was just before the peg was let go.
- A stroke of the peg tool, or a drag of the slider for the number of pegs, is one change. Its one offer comes when it ends, and there's none if the piece wasn't the artist's own before the first peg changed.
- A removed piece comes back with the place that it had. It has its own name even if that's been used since, so two can then share a name.
- Every offer can be pressed. The newest stays at the top of the list and the oldest at the bottom, and the other offers and notices scroll between them. That's tried with up to about twenty at once.

### The tour

The *tour* winds one ready-made picture after another. It's proved that it ends at a stroke that changes a cell, at a move, and when a piece or the guide is opened. So is that it doesn't replace a piece that's paused or unfinished.

It's only tested that it also ends at a Keep or when the artist takes the thread off, and that "Show me another" starts it again. So is that it waits while a peg is held or the shelf is showing, so that Keep gets the piece that's in view.

### Coming back, and two tabs

One rule must always hold: what the browser has kept of the artist's piece is replaced only when they really change or open a piece. It's proved that only their own piece is set aside to be kept. That rule and these are only tested:

- Within two seconds of any change, the browser keeps the last piece on the easel that was the artist's own, and whether the guide was open on it. Opening the page puts that piece up, which isn't a change.
- With two tabs, the latest real change wins, such as a stroke, a new step, a top-up, a Keep or opening a piece. Opening or closing the guide never replaces that piece or its place, and nor does a control that leaves the piece as it was.
- The chords that a thread winds count from when the artist last changed the piece, or pressed Wind or a pace. So a thread that goes on by itself in an old tab, as when its guide closes, doesn't replace newer work.
- If the browser can't keep something, the page says so until it can, and what was kept before is unharmed. A Keep that there's no room for is refused. The easel's piece, a step and the Undo of a removal are tried again every second.
- A kept piece that can't be read is reported, and the others still open. A browser that refuses to be read at all wasn't tried.

### The shelf

The shelf and the files are behind the Shelf button, in the studio and the guide alike. One rule must always hold, though it's only tested: a shelf piece never changes, but for its place, and never goes unless it's removed.

These are proved:

- A name is accepted just when it has 1 to 40 characters and isn't among the names that were read from the shelf. The new piece is ordered as the latest of those that were read.
- A step in the guide is passed on only to the shelf piece that the easel's is *linked* to, and only if that was kept with enough chords, going by the link.
- The compiler checks that only Remove calls the function that erases, and only the guide's panel the one that moves a shelf piece's place. That doesn't rule out writing over a piece or its place.

These are only tested:

- Keep puts a copy of the piece on the shelf, and Remove leaves the easel alone.
- Capitals make no difference to whether a name is in use, and spaces at its ends are dropped. A character is what a reader would count as one, such as an emoji or an accented letter.
- A piece is linked to the shelf piece that it was last kept as or opened from, until its thread comes off. A reload keeps the link, and a file has none.
- The shelf is the same in every tab, and lists the most recently kept first. Two tabs pressing Keep in the same millisecond was only tried by hand.

### Opening a piece

A piece is *opened* from the shelf or a file, or when the page comes back to it. Two rules must always hold. An opened piece is the one that was kept, and winds on exactly as it would have. And no file can put up a piece that breaks the rules.

This much of them is proved:

- Reading a file gives only a piece that has 2 to 400 pegs, all on the board, legal chords, no more thread wound than supplied, and no place past its last chord. If it's halted, the reason is a true one.
- A piece that keeps those rules reads back from its file with the same outline, pegs, sequence, thread, spool and place, and with the same drawing, weight and light in every cell. Only its frame could have it refused.
- Opening puts up the piece that was read, and pauses it unless it had halted. A halted one isn't paused, so that it goes on at a brush or a top-up.

These are only tested:

- Every piece that the page makes keeps those rules, and has a frame that's let through. It comes back with the same cells inside its frame, and the same dye and other settings. If it had halted, it's still halted and says why.
- A file that's damaged, isn't a piece or breaks a rule is refused with a message, and nothing changes. Noticing damage rests on a CRC-32.

## Limits

### On the board

- The brushes and the other tools need a pointer, and so do zooming and panning. The panel works from a keyboard.
- A brush does nothing while its middle is off the board, even if its circle reaches into the picture. Some of the wood is off the board.
- Paint that a halted thread can't reach stays unwound, since the thread never jumps to another peg. On a blank cloth, one dab of a small brush isn't enough to draw it, but a short stroke is.
- A peg can't stand on about the outer 4 mm of the wood. The page says that such a spot is off the frame.
- The slightest drag with Move counts, so a shaky click can move a peg by a few millimeters. Undo takes that back.
- On a small frame, asking for more pegs can give fewer, since any that would stand too close to another are left out.
- The current peg's number can cover a neighbor's.
- The screen draws a sparse web bolder than it is, and adds contrast. A real one will look softer.

### Photos and the template

- No rule can always tell a photo's paper from its picture. A deep shadow still counts as picture, and a pale photo stays pale.
- An SVG isn't taken as a photo, so save it as a PNG or a JPEG first.
- The template's numbers may overlap in a cluster of pegs, where rows cross, or where they run within about 12 mm of each other. The downloaded sequence still gives every peg's spot.

### Keeping

- Pieces are kept in one browser, for one address. Clearing the site's data or closing a private window loses them, and a browser may clear a site that's seldom used. Download a piece that matters.
- Only one piece is kept unasked. Starting another of your own replaces it, in any tab, so put the first on the shelf. If two tabs write it within a few milliseconds, either may win.
- Choosing the step that an old tab is already at moves the shelf's place to it, but doesn't replace the piece that's kept unasked.
- A reload loses the last second's changes at most, any offer of Undo, and whatever the browser had no room for. That includes a removed piece whose Undo is waiting for room. It also resets the tool, the pace, the zoom and the sound.
- A refused Keep is reported only while the shelf is open, so wait for the piece to be listed before closing it.
- The shelf holds as much as the browser allows, at about half a megabyte a piece. A shelf piece can't be renamed or written over, so keep the new one and remove the old.

## A piece's file

It's UTF-8 text, named piece.pegs. The first line is `One Thread, Many Pegs piece 1 `, where 1 is the form's version, and then in decimal the CRC-32, as in gzip, of all the bytes after that line's `\n`. Those are one JSON object:

| Field | Holds |
|-|-|
| `pegs` | 2 to 400 pairs `[x, y]`, in whole millimeters from the top left, each from 0 to 511 |
| `sequence` | The pegs visited, counted from 1, starting with the one that the thread is tied to |
| `place` | A chord from 0 to the last. It's left out if there's no place |
| `supplied` | All the thread put on the spool, with its top-ups, in millimeters, up to 2^56 |
| `reel` | The spool that unwinding goes back to: `tiny`, `small`, `medium` or `large`, from 100 m to 2,500 m |
| `thickness`, `dye` | The name in lower case, such as `medium` and `soot` |
| `drawing`, `weights` | 65,536 numbers each, for the cells in rows from the top left. The light wanted is from 0 to 1,000, and a weight from 8 to 64 |
| `outline` | The frame's 180 corners `[x, y]`, from 0 to 512, around at least 6,000 mm² |
| `peg_count` | The slider's number of pegs, from 12 to 300, which the next frame gets |
| `picture`, `shape` | The ready-made one's name in lower case. Each is left out if it's the artist's own. They only mark the button, and say whether there's work to offer back |
| `has_halted` | Whether the thread had stopped. The reason is worked out again, and a thread that could go on is paused |

## The code

It's all in site/src. `stet prove` proves its claims.

| To find | Look in |
|-|-|
| The loom and the brushes, in whole numbers | rules/ |
| A whole piece, and whether it's the artist's own | piece.stet |
| The piece on the easel, and each change to it | studio.stet |
| What follows from each kind of change | changes.stet |
| The controls that take the thread off | setup.stet |
| Undo, the tour, the guide and the pace | undo.stet, tour.stet, guide.stet, winder.stet |
| The pointer's tools, and where a peg may go | hand.stet, pegging.stet, frame.stet |
| The sequence and the template | pattern.stet |
| Room for pegs' numbers, and the text over the wall | labels.stet, captions.stet |
| The piece that's kept unasked, the shelf, and the browser's storage | memory.stet, shelf.stet, vault.stet |
| A piece's file, and downloading or opening one | piece_file.stet, transfer.stet |
| The pictures, and photos | pictures/, darkroom.stet |
| The page, its controls, and what the GPU draws | app.stet, panel/, scene/ |

To add a control that changes the piece, give it a function in studio.stet, and have that pass its kind of change to `note`. If it takes the thread off, put it in setup.stet instead, and call one of the three functions at the end of studio.stet. Those see to Undo, and note the change.

The page uses Stet's look, icons, tabs, dialog, toasts, tooltips, uploads and gestures. It leaves extra/zoomable, which scales markup and would blur the canvas, and extra/data_table, since the sequence and the shelf are each one list with nothing to sort. It leaves extra/undo too, since there's no history of steps: wound thread is meant to stay, and only a replaced or removed piece can be brought back. And it uses Storage's files in place of storage.records, which would show a piece before it was safely kept, and rewrite all of it at each step.

## The tests

`stet test` runs them all, which needs Chromium and takes about twenty minutes. `stet test site/src/undo.tests` runs one file's.

The tests of x.stet are beside it, in x.tests. Two subjects that span many files have their own: moving_a_peg.tests, and real_piece.tests, which follows one large piece from the screen to the download. The first test in app.tests follows "Make your first piece".

A helper that two files use is in helpers/, and any other is with its tests.

| Helpers for | Are in |
|-|-|
| Opening the page, fresh or with a piece such as the finished cat | opening.tests |
| Working and reading the studio's panel | controls.tests |
| Using the pointer, and looking at what's drawn | pointing.tests, looking.tests |
| Making a piece the artist's own | working.tests |
| Using the guide, and reading its download | guiding.tests, reading.tests |
| The shelf, and a piece's file | keeping.tests |
| Pieces and photos that need no page | samples.tests |
