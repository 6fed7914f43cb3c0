# Reviews

## 2027-01-08, at 159bc91, after rocks were added

**No bug was found.** Spots are (column, row), from 1 at the top left.

### What was tried

All of it was on the built page, in Chromium.

- About 4,000 random moves in Lay out and Record, by mouse, touch and keys, with Undo, Redo, Restart
  and reloads among them. A model written for this review agreed with the page after each one, in Lay
  out on every groove and rock. The 54 beaches that were finished opened from their addresses as made,
  and their walks solved them.
- Odd names: blanks of several kinds, a byte order mark, a NUL, half an emoji, 30 flags, 31 letters,
  and a letter with 6,000 accents. Odd addresses: the first and last dates, the largest seed and the
  next, and broken codes.
- Each kind of saved text damaged, full storage, one draft in two tabs, Back and Forward while making,
  prizes across a frozen page, finishing one beach twice, double clicks, and a held Enter.
- A draft of 2,000 steps, and Lay out at 320 by 568 pixels and on its side.
- Hints. The two in test/hint.py took 1.4 and 2.2 seconds. On beach 18, the hint with the largest
  search after any walk of up to 8 steps took under 0.2. No search was made for a slower made beach.

### For the owner to decide

Each of these was seen, and the tickets allow it. The ones that lose the most come first.

1. **In Lay out, what's undone is lost on leaving or reloading, and that can be the whole layout.** On
   beach 9, make a beach, put a rock at (1, 4) and a snail at (1, 1), and press R. Reload, or choose a
   beach and then Go on making. Undo and Redo are both disabled, and the layout is gone. One Z between
   two reloads does the same. A game and Record both keep their undone steps, and README.md doesn't
   say that Lay out differs.
2. **An old tab can wipe out a draft, with no edit made in it.** Open a new draft in two tabs. In the
   first, put down a rock and a snail, and record three steps. In the second, Go on making still shows
   the bare draft, and pressing Record saves that over the first tab's work, with no warning.
3. **One stray key in Lay out loses a recording for good.** Record three steps, go back to Lay out
   where a rock was put earlier, and press R and then Z. The layout is just as it was, but Record has
   no steps. The page does warn that any change clears it.
4. **A draft that can't be saved doesn't say so.** With storage full, put a snail down and reload. The
   draft comes back as it was last saved, without the snail.
5. **A double click with a rock or shell picked can also move the raker.** On beach 9, put a rock at
   (4, 3). Pick Rock and double-click it. It's lifted, and the raker steps there, which changes the
   beach's start. A double click that puts a rock there works, but says "There's a rock in the way."
6. **With a mouse, Take off can lift another rock than the one pointed at.** The picked rock follows
   the mouse on its way to the button. On beach 9, put rocks at (4, 3) and (5, 4). Pick Rock, point at
   the one at (5, 1), and go down to Take off. The rock at (5, 4) is lifted. Undo brings it back.

The question at the top of README.md is still open. The page refuses and turns grooves as it says.

### What's called proved

In a scratch copy, `stet prove` still passed with all of these slips in it. The committed code has
none of them. README.md now lists these jobs as only tested.

- Redo forgets that a hint was taken.
- A step in Lay out turns an extra groove.
- The draft puts a shell on the wrong spot, and refuses to lift a rock that can be lifted.
- A recording starts with every shell under the raker.
- A name's characters are counted as half as many.

## 2027-01-08, at faec4d1, a second look

**No bug was found.** The review above was mostly of making, so this one is mostly of playing,
addresses and slow hints. The code is the same, and that review's six points still stand.

### What was tried

It was on the built page, in Chromium, except for the search for slow hints.

- About 4,500 random moves in games, with Undo, Redo, Restart, hints, reloads, Back and Forward, on
  named, wild and made beaches. A model written for this review agreed after each one on the raker,
  the shells, every saved walk and every prize. That covered 184 wins, 14 walks dropped to make room,
  and 189 hints, each of which led home and took back no more steps than it had to.
- About 2,900 quick presses while the picture was still moving, in games and drafts. Nothing panicked.
  The picture was compared with a reloaded one 41 times, and differed only in which way the raker faced.
- 1,000 made addresses, well formed but with a byte or two changed. Just the 132 that keep the rules
  opened. Beaches of 2 by 1 and 1 by 6 spots can be played, and can start a draft.
- 418 named and wild beaches start with the same raker, shells and dishes on the page as in the native
  code that most tests run.
- Slow hints, counted by a copy of the search. After any walk on the named beaches and on 3,600 wild
  ones, the largest took 0.15 seconds on the page. Among 937,000 random recordings on beach 18's sand,
  the largest took 0.4. Twenty minutes of searching for worse found a made beach with 10% more
  positions than test/hint.py's, which took 3.0 seconds. So README.md's 3.5 stands for one hint.
- Today's beach in four time zones, with Thai, Persian, Arabic and Japanese locales. Broken `%`
  escapes, extra parameters, and seeds on either side of 2^53.
- Double taps on Next beach, the last dish and Finish. A held Enter on Make a beach, a drag let go off
  the labyrinth, Caps Lock, and a name typed through an input method.
- Dark mode, forced colors and large text. At 11 screen sizes, the labyrinth kept still during each
  stage of making.

### For the owner to decide

Each of these was seen, and the tickets allow it. The worst comes first.

1. **Holding H multiplies the wait for a hint, to nearly a minute on a slow beach.** Open the address
   that test/hint.py calls `NO_ROCKS`, step right, and hold H for a second, which was sent as 30 key
   repeats. The page freezes for 52 seconds, and then gives the hint that one press gives in under 2.
   Five clicks on Hint took 8 seconds. README.md gives only the wait for one press. That beach came
   from a search: on a slow one from the random recordings, the same hold took 4 seconds.
2. **After the waves are set with the mouse, the arrow keys change them again.** On beach 9, make a
   beach, open "A wave every" with a click, and choose 4 steps. Press left twice, to walk. The raker
   stays put, and a wave now comes every 2 steps. Z and A do nothing while that list has the focus. It's
   how a browser's lists work, but the page's words still say "Walk to rake the sand".
3. **With large text, the game no longer fits a phone.** At 360 pixels wide, beach 18 fits with the
   browser's font size at 18 pixels. At 20 the page is 376 wide. At 24 it's 450, and the last wave's
   mark and the wave's reach are off the screen.
4. **Backspace doesn't take a shell off.** Only Delete does, as the ticket says. But the key marked
   "delete" on a Mac laptop is Backspace.
5. **Two wins at the same instant can lose a prize.** A script won beach 1 in one tab and beach 7 in
   another with no pause, and only beach 7's pearl was kept. With 20 milliseconds between them, both
   were, so a player is unlikely to meet it.
