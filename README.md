# One Thread, Many Pegs

One thread skips among the pegs of a wooden frame. From each peg it takes the chord that best supplies the darkness that a drawing still lacks, until a picture comes out of straight lines. It's written in Stet, and needs a browser that has WebGPU.

    stet run     # serves it at http://127.0.0.1:8080
    stet test
    stet prove

- **Watch.** Left alone, it winds one picture after another. At a slow pace, or paused, a fan of rays shows the score of every move that would help. Scroll or pinch to see single threads, and turn on the sound to hear them plucked.
- **Paint, erase or stress** a detail while it winds, and the thread answers. Start from a blank, a ready-made picture, or a photo of your own, which never leaves the browser.
- **Choose a frame or trace your own,** set and pull pegs, and choose where the thread is tied on.
- **Make it by hand.** Step through the peg sequence on the board, and download it with a full-size template.

## The rules

The board is 512 mm square, in cells of 2 mm. Each cell has the light that the drawing wants, the light that the thread has left, and a weight. The *mismatch* adds up the squares of the differences, by weight. A move is *legal* if its chord is at least 20 mm long and hasn't been wound in either direction.

These are **proved** of the loom, in site/src/rules, for any pegs, drawing and spool:

1. Each chord begins where the last ended, and no chord is wound twice.
2. Each chord is the best-scoring legal move from its peg. A tie goes to the lowest-numbered peg.
3. A chord's score is exactly what it takes off the mismatch, so every chord that's wound brings the picture closer.
4. The loom refuses to wind only when no legal move scores above zero, or when the spool can't pay for the best one. It then changes nothing.
5. The spool is never overdrawn. What's on it and what's between the pegs add up to what was supplied, with each chord rounded up to a millimeter.
6. The light in every cell is just what comes of following the list of pegs over a bare cloth.
7. A brush never changes the wound thread, or a cell outside its circle. Stressing adds weight to each cell under it that has some weight and isn't at the limit, and leaves the drawing as it is.

These are **only tested**:

- That the cells counted for a chord lie along its straight line, that it hides the right share of them, and that a brush's circle is where the pointer is.
- That the chords on the screen are those of the listed pegs. A test reads the downloaded sequence for twelve pegs, and looks in the guide's picture for thread between every two that aren't neighbors.
- That the page keeps winding until the loom refuses, and all the rest: frames, pegs, painting and erasing, photos, the tour, the downloads, and what's drawn.

No test listens to the sound. The shaders have only been run on a software GPU.

## Where the brief was silent

- A spool that can't pay for the best chord stops the thread, which doesn't settle for a cheaper one. So topping it up gives what a longer spool would have.
- A halted thread looks again after each touch of a brush. It never jumps to another peg, so paint that it can't reach with a helpful chord stays unwound.
- Changing the pegs, the frame, the picture, the thickness or the spool's size unwinds the thread. A dye is only for show.
- Paint adds some weight as well as darkness, since a thin stroke would hardly draw the thread otherwise. Erasing takes the extra weight off. The ready-made pictures come with their eyes and the like already stressed.
- Cells outside the frame have no weight, so a chord may cross a notch in it.
- The screen draws a sparse web bolder than it is, and adds contrast. A real one will look softer.
- Nothing is kept after a reload.

## The code

It's all in site/src. rules/ has the loom, in whole numbers. studio.stet has the page's state, hand.stet the pointer's tools, and winder.stet the pace. scene/ draws, panel/ has the controls, and pictures/ makes the drawings.

The page uses Stet's look, icons, tabs, toasts, tooltips, uploads and gestures. It leaves extra/zoomable, which scales markup and would blur the canvas, and extra/data_table, since the sequence is one long list with nothing to sort. It leaves extra/undo too, since wound thread is meant to stay.
