# Reviews

## 2027-01-08, at 159bc91, after rocks were added

**No bug was found.** Spots are (column, row), from 1 at the top left.

### What was tried

All of it was on the built page, in Chromium.

- About 4,000 random moves in Lay out and Record, by mouse, touch and keys, with Undo, Redo, Restart
  and reloads among them. A model written for this review agreed with the page after each one, in Lay
  out on every groove and rock. The 54 beaches that were finished opened from their addresses as made,
  and their walks solved them.
- Odd names: blanks of several kinds, a byte order mark, a NUL, half an emoji, 30 flags, 31 letters,
  and a letter with 6,000 accents. Odd addresses: the first and last dates, the largest seed and the
  next, and broken codes.
- Each kind of saved text damaged, full storage, one draft in two tabs, Back and Forward while making,
  prizes across a frozen page, finishing one beach twice, double clicks, and a held Enter.
- A draft of 2,000 steps, and Lay out at 320 by 568 pixels and on its side.
- Hints. The two in test/hint.py took 1.4 and 2.2 seconds. On beach 18, the hint with the largest
  search after any walk of up to 8 steps took under 0.2. No search was made for a slower made beach.

### For the owner to decide

Each of these was seen, and the tickets allow it. The ones that lose the most come first.

1. **In Lay out, what's undone is lost on leaving or reloading, and that can be the whole layout.** On
   beach 9, make a beach, put a rock at (1, 4) and a snail at (1, 1), and press R. Reload, or choose a
   beach and then Go on making. Undo and Redo are both disabled, and the layout is gone. One Z between
   two reloads does the same. A game and Record both keep their undone steps, and README.md doesn't
   say that Lay out differs.
2. **An old tab can wipe out a draft, with no edit made in it.** Open a new draft in two tabs. In the
   first, put down a rock and a snail, and record three steps. In the second, Go on making still shows
   the bare draft, and pressing Record saves that over the first tab's work, with no warning.
3. **One stray key in Lay out loses a recording for good.** Record three steps, go back to Lay out
   where a rock was put earlier, and press R and then Z. The layout is just as it was, but Record has
   no steps. The page does warn that any change clears it.
4. **A draft that can't be saved doesn't say so.** With storage full, put a snail down and reload. The
   draft comes back as it was last saved, without the snail.
5. **A double click with a rock or shell picked can also move the raker.** On beach 9, put a rock at
   (4, 3). Pick Rock and double-click it. It's lifted, and the raker steps there, which changes the
   beach's start. A double click that puts a rock there works, but says "There's a rock in the way."
6. **With a mouse, Take off can lift another rock than the one pointed at.** The picked rock follows
   the mouse on its way to the button. On beach 9, put rocks at (4, 3) and (5, 4). Pick Rock, point at
   the one at (5, 1), and go down to Take off. The rock at (5, 4) is lifted. Undo brings it back.

The question at the top of README.md is still open. The page refuses and turns grooves as it says.

### What's called proved

In a scratch copy, `stet prove` still passed with all of these slips in it. The committed code has
none of them. README.md now lists these jobs as only tested.

- Redo forgets that a hint was taken.
- A step in Lay out turns an extra groove.
- The draft puts a shell on the wrong spot, and refuses to lift a rock that can be lifted.
- A recording starts with every shell under the raker.
- A name's characters are counted as half as many.
