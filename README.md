# The Walking Sand Labyrinth

This is a puzzle game for a web browser, in which you plan a short walk. You're a raker on a beach
where every groove in the sand drains to you. Each step cuts one groove and smooths away another, and
every few steps a wave carries the shells downstream. You win by getting each shell into its dish before
high tide.

There are 18 named beaches that teach the game, a beach for each day, and wild ones in three sizes. You
can also make your own, and every beach has an address to share. The page has no server of its own.

## Run it, and win beach 1

The game is written in Stet, whose pages are experimental, and it has been tried only in Chromium. You
need `stet`, and Node 22.15 or later. Start the page from this folder:

    stet run --watch

Open <http://127.0.0.1:8080/?beach=1>. You're at the bottom left, and the scallop's bowl is two spots
to the right and one up. Press the **right**, **up** and **right** arrow keys. The third step brings a
wave, which carries the scallop along your trail to the bowl, and the page says:

> Every shell is home! You took no hints, so the pearl is yours.

To check a change, run `stet prove` for the proofs and `stet test` for the tests, which need Chromium.
`stet test --scripts` also runs the scripts in test/, which need Python 3. To publish the game, run
`stet release`, which writes the site to site/dist.

## The main rules

[SPEC.md](SPEC.md) is the owner's brief. These rules fill it out, and the
[finer rules](#the-finer-rules) at the end cover the rarer cases.

### Playing

- To step, tap a ringed spot, drag the raker, or use the arrow keys or WASD. The raker can't stand
  still, step diagonally or cross a rock. A rock isn't a spot, and has no groove.
- A wave carries each shell a set number of spots along the grooves, or as far as the raker's feet.
  Shells share spots freely, and slide over each other's dishes.
- A round **bowl** catches its shell in passing. A square **saucer** needs its shell to stop on it.
- Any walk that gets every shell home wins. The last wave still carries the shells, and high tide comes
  just after it.
- Dots and pins show where a wave would take each shell now. Rest the mouse on a ring to see what that
  step would change.
- Z undoes, Y redoes, and R restarts. Undo also takes back a Restart.
- H gives a hint, which takes back as few steps as leave a way home, and names the next one. Solving a
  beach without a hint earns its **pearl**.

### Making a beach

A player who's making a beach is a **maker**, and their unfinished beach is a **draft**. Beaches has
"Make a beach", which starts a draft from the current beach's start, without its dishes.

1. **Lay out.** The raker walks with no waves, no forecast and no limit, and where it stands is the
   start. Each kind of shell can be put on any sand that has no other, or taken off. Rocks can be put
   down and lifted, here alone. A wave comes every 2 to 5 steps, and carries 1 to 6 spots. Record needs
   a shell, and none under the raker.
2. **Record.** The raker walks for as many whole waves as fit in 12 steps. Just after a wave, a bowl
   or a saucer can be set under a shell that has none, but not on another dish, nor where that
   shell started.
3. **Finish.** Once every shell has a dish, steps are refused, and the beach can be named. Its last
   wave is the first at which the recorded walk, played on it, has every shell home. It then plays like
   a wild beach, and anyone who opens it has Copy link.

To place a shell or a rock, pick it below the labyrinth and tap a spot, or use the arrow keys and Enter
or Space. Take off or Delete removes it, and Escape leaves it as it was. Undo, Redo and Restart act on
the stage's steps and other changes alike. There's no Hint.

A draft keeps its latest recording. Whenever the layout is exactly the one that it was made on, wave
settings included, Record goes back to it, with its dishes and undone steps. On any other layout, Record
starts with no steps, and only a step taken there replaces it. Lay out says which applies.

### What's saved

The browser keeps the prizes, each beach's walk, one draft, the list of made beaches and the sound
setting. Coming back to a beach or the draft, by any route, shows it where it stood, with no replay and
no sound. A beach that was left standing won starts afresh instead.

## What's proved, and what's only tested

A rule that's proved holds for every input, and one that's tested holds for the inputs that were
tried. In short, most rules of grooves, waves, hints, addresses and making are proved. The page is only
tested: what a key or a tap does, what's drawn, and what's written to the browser and read back.

### Proved

The proofs cover the code that decides each rule, whenever it gives an answer. They're in the files
named, which are in site/src.

| Playing | File |
|-|-|
| Every spot but the raker's has exactly one groove out, to a spot beside it. The grooves never loop, and they all drain to the raker. | labyrinth.stet |
| A step cuts a groove from the old spot, smooths the one that left the new spot, and changes no other. | labyrinth.stet, beach.stet |
| A step is allowed just when it's onto neighboring sand and the game isn't over. | beach.stet, grid.stet |
| Shells and dishes are always on sand. No step changes the rocks, the beach's size or the tide's timetable. | beach.stet, generator.stet |
| Shells move only when a wave is due, and only along the grooves that are there when it arrives. | beach.stet, shells.stet |
| A wave carries a shell its full reach, unless it's home or meets the raker or its bowl. A shell that's home stays there. | shells.stet, beach.stet |
| A walk counts as winning just when each step is allowed and it ends with every shell in its dish. | beach.stet |
| The forecast says where a wave would take each shell now, or after the step that the mouse rests on. If that step brings the wave, every shell lands as forecast. | forecast.stet |
| Undo and Redo reach only positions that allowed steps lead to from the start. So they never gain a step on the tide. | attempt.stet |
| In a game, Undo after a Restart, or after two, brings the walk back exactly as it stood. A step or a hint ends that chance, and a refused step doesn't. | history.stet, attempt.stet, hints.stet |
| The game remembers that a hint was taken, and no step, Undo, Redo or Restart makes it forget. | hints.stet, attempt.stet |
| The search for a hint ends. A hint may take steps back, and the step that it then names begins a winning walk. | hints.stet |
| A hint takes back a step only if no walk at all wins from there. | hints.stet, solver.stet, pruning.stet |

| Saved walks, prizes and addresses | File |
|-|-|
| A restored walk has the saved steps and undone steps, and remembers any hint. Each of its positions is exactly what those steps make of the beach's start. | walk.stet |
| A saved walk that can be read is dropped just when a step isn't allowed, its place in the walk is before the start or past the end, or it was left won. | walk.stet |
| No named beach's walk is dropped to make room. Of the others, the one that just changed is kept, with the 29 that are listed as newest. Keeping that list in order is only tested. | recent.stet |
| Awarding a prize never lowers that beach's, and changes no other beach's. | collection.stet |
| A beach's address leads back to the same named beach, day, wild size and seed, or made beach with its name and walk. So no two of those share a prize. | places.stet, parcel.stet |
| Next beach skips no named beach, and the first unsolved one is found if there is one. | places.stet, collection.stet |
| A beach counts as the last unsolved one just when it's the only named beach with no prize. | collection.stet |
| Whoever wrote its address, a made beach keeps the rules of grooves, and its walk wins at its last wave. It's within the limits on size, waves, steps and name, though counting a name's characters is only tested. No shell starts under the raker, on another or in its dish, and no two dishes share a spot. | homemade.stet, puzzle.stet |
| The `beach` in a made beach's address has only letters, digits, `-` and `_`: at most 100, and 4 more for each 3 bytes of its name. Cut short anywhere, it names no beach. | parcel.stet, places.stet |

For making, the proofs say when each change is allowed, and what it does. It's only tested that the
draft passes on each change just as the maker asked for it, and adds no refusal of its own.

| Making a beach | File |
|-|-|
| In Lay out, a step is allowed just when it's onto neighboring sand, and moves no shell. That it rakes just as in a game is only tested. | layout.stet |
| A shell can be put just where there's sand and no other shell. | layout.stet |
| A draft's size never changes, and no step, shell or wave setting changes its rocks. | draft.stet |
| A rock can be put just on sand that has no shell or raker, and where some grooves could still drain all the other sand. It changes only grooves that drained through its spot. Which way they turn is only tested. | layout.stet, labyrinth.stet |
| A rock can be lifted just when there's sand beside it. Its spot's groove leads to the first sand in the order up, right, down, left, and no other groove changes. | layout.stet, labyrinth.stet |
| Putting or lifting a rock changes no other rock, moves no shell and not the raker, and keeps the recording. Undo straight afterward brings back exactly the layout from before. A refusal changes nothing. | layout.stet, draft.stet |
| A recording can start just when there's a shell and none is under the raker. Its steps follow a game's rules, for as many whole waves as fit in 12 steps. | layout.stet, recording.stet |
| A dish can be set just when the latest step brought a wave, its shell has no dish and isn't where it started, and no other dish is there. | recording.stet |
| No change of layout or of stage drops the kept recording. Undo, Redo and Restart drop no layout, and no recorded move. On another layout, nothing but a step replaces the recording. That a reload keeps them is only tested. | draft.stet |
| A recording is only ever shown or finished on the very layout that it was made on. Record shows the kept one there, and one with no moves anywhere else. That it starts with the grooves, raker and shells as they were laid out is only tested. | draft.stet, kept_recording.stet |
| A finished beach has the layout's size, sand, rocks, grooves, raker, shells and wave settings, the dishes that were set, the name, and the recorded walk or a first part of it. | recording.stet |
| Finishing puts a beach first in the list, once, and keeps the 11 newest others in order. | gallery.stet |

### Checked at run time

- **Every beach is solved by its recorded walk.** The generator strolls through a random labyrinth, and
  sets the dishes where the waves left the shells. The rule is then checked on every call: the walk
  is replayed, and the beach is thrown away unless it wins. It's proved that no `Puzzle` gets past
  that check.
- **A recording with all its dishes makes a beach.** Finishing puts it through the same checks as a
  stranger's address, and would panic if it failed them.
- It's also checked on every call that the generator's stroll keeps to neighboring sand, and that the
  page takes no hint once the game is won.

### Only tested

- The generator finds a beach for each seed and day tried. It would panic after 5,000 failed tries.
- A separate model of the rules, in book.tests, agrees that the recorded walk wins on every named
  beach, and on the daily and wild ones tried. On the named ones, it also agrees with the game after
  each step of random walks.
- The same model agrees with random recordings, with the beaches that their addresses open, and on
  which wave is their last. It agrees with random changes of rocks too, and on every groove that they
  turn. A draft can start from every named beach, and from the wild ones tried.
- An address goes on opening the same beach. addresses.tests records all 18 named beaches, 6 daily
  ones, 8 wild ones and 2 made ones. No two of 396 days in a row share a beach, and every bit of a
  seed counts.
- No named beach can be won with a wave to spare. About 1 in 1,000 large wild ones can, since the
  generator's search for a shortcut is limited.
- Tests play the page by keys, mouse and touch. They check its words and figures, which prize it
  awards and when, its addresses, Next beach, that it fits a phone, and that the labyrinth keeps still
  during a walk. test/keys.py compares six other keyboard layouts with a US one.
- Tests check when a walk is written and read, and that restoring it awards no prize. They try damaged
  text, two tabs and full storage. test/walks.py tries Back to a frozen page, and a browser that refuses
  storage.
- Tests make beaches on the page. They check its controls and words, Undo, Redo and Restart, saving and
  restoring the draft, and that it touches no prize or walk. test/lists.py tries the keys after a wave
  list has been used by mouse or touch, and test/sharing.py tries a browser that won't save or copy.
- A maker's work isn't lost. saved_draft.tests follows Redo and the recording through random slips and
  reloads, and tabs.tests tries each stage's moves in a tab that has fallen behind. saved_draft.tests
  and keeping.tests each open a draft that an earlier version of the page saved.
- Asking for a hint again changes nothing. test/hint.py checks that it adds no wait.
- Tests read pixels back for the grooves and their arrows, the rocks, the raker, shells, dishes and
  their shapes, each kind of shell's dots and pin, the hint, the tide and a crowded saucer.
  test/canvas.py checks that the picture comes back after a canvas is wiped or the screen changes.
- Turning the sound off silences it at once, and coming back to a walk is silent. test/sound.py
  listens for both.

Nothing checks how the sounds sound.

## Known limits

- With the browser's font at 20 pixels or more, beach 18 is wider than a 360-pixel phone.
- A double click with a rock or shell picked can also step the raker.
- A picked rock follows the mouse to Take off, which can then lift another rock, or none.
- A draft that can't be saved doesn't say so.
- Backspace doesn't take a shell off.
- Two tabs that save in the same instant can lose a prize or a move.
- The board's description for screen readers lists no rocks.

## The code

It's all in site/src. Begin with labyrinth.stet and beach.stet, which are the game's rules, and
attempt.stet, which is a player's try at a beach. Then read app.stet, which is the whole page, and
follow one key press through keys.stet and current.stet to game.stet. For making, read draft.stet and
then workshop.stet.

The files in the first three tables have no vars or views, so their claims can be proved.

| Playing | What it's for |
|-|-|
| grid.stet | It numbers the spots, and says which are neighbors. |
| labyrinth.stet | It holds the grooves, and reshapes them for a step or a rock. |
| shells.stet | It has the shells and dishes, and how a wave carries a shell. |
| beach.stet | It has one position in a game, and the position that a step leads to. |
| puzzle.stet | It pairs a beach's start with a walk that solves it. |
| history.stet | It does Undo, Redo and Restart, for a game and for both stages of a draft. |
| attempt.stet | It keeps the history of a game, and whether a hint was taken. |
| forecast.stet | It says what the next wave would do. |
| hints.stet, solver.stet, pruning.stet | They choose a hint, search for a way home, and cut that search short. |
| refusal.stet, words.stet | They word what the page says of a refused move, and of a beach or a draft. |
| stage.stet | It names the page's stages: playing, Lay out and Record. |
| timeline.stet | It says how long steps and waves take to show. |

| Beaches, and what's saved | What it's for |
|-|-|
| generator.stet | It generates a puzzle from a recipe and a seed. |
| coast.stet | It lists the 18 named beaches. |
| places.stet | It has every kind of beach, and the code that stands for one in an address. |
| collection.stet, gallery.stet | They hold the prizes, and the list of finished beaches. |
| walk.stet, recent.stet | They say what's saved of a game, and which beaches' walks are kept. |
| saved_draft.stet | It says what's saved of a draft, and rebuilds a draft from that. |

| Making | What it's for |
|-|-|
| draft.stet | It holds a draft's layouts and its kept recording, and which stage it's in. |
| layout.stet | It has one layout, and the changes that Lay out can make to it. |
| recording.stet | It has the steps and dishes of Record, and finishes the beach. |
| kept_recording.stet | It keeps the history of the draft's one recording. |
| held.stet | It describes a shell or a rock that has been picked. |
| parcel.stet, homemade.stet | They write and read a made beach's address, and check what it holds. |

| The page's state | What it's for |
|-|-|
| game.stet | It holds the game, and makes the player's moves in it. |
| workshop.stet | It opens and closes the draft, and makes the maker's changes to it. |
| hand.stet | It holds the shell or rock that's picked, and moves it. |
| current.stet | It gives whichever of the game and the draft is on show, and sends moves there. |
| travel.stet | It follows the address, and saves the prizes and the list of finished beaches. |
| walk_store.stet, draft_store.stet | They save and load the walks, and the draft. |
| text_store.stet | It keeps their text in the browser, or in the page if the browser refuses. |
| film.stet | It says which moment the picture is showing, as that catches up with the moves. |
| sound.stet, synth.stet | They decide when to play a sound, and make it. |

| Views and input | What it's for |
|-|-|
| app.stet | It puts the page together. |
| board.stet, keys.stet | They turn the pointer and the keys into moves. |
| picture.stet, paint/ | They run the canvases, and paint them. Begin paint/ at scene.stet. |
| gauge.stet | It shows the steps and waves that are left. |
| swell.stet, list_keys.stet | They show Lay out's two wave lists, and give the keys back after one is used. |
| dock.stet, tray.stet | They show the words and buttons below the labyrinth, and a draft's row of tools. |
| menu.stet, sheet.stet | They show the header's buttons, and the frame of a dialog. |
| chart.stet, help.stet | They show the dialogs Beaches and How to play. |

A view's styles are in the .css file of the same name, and the rest are in site/style.css.

Tests are in the .tests files, and the helpers that they share are in helpers/. They give a spot as
(column, row), from 1 at the top left, as the page does. book.tests is a slow model of the rules, which
has to stay apart from the code that it checks. The scripts in test/ drive Chromium, for what a page
test can't see. Stet writes proofs/ and saved/, which hold its longer proofs and the saved types.

A beach that no player made is a recipe and a seed, so a change to generator.stet's random choices
changes every one, including those in shared links and saved walks. A change to parcel.stet's format
breaks the links to made ones. addresses.tests fails if either happens.

The page uses Stet's look, icons, dialog, shortcuts and tooltips, and a toast for Copy link. It leaves
extra/undo, which hides its earlier versions. The rewinding picture, the hints and the saved draft
have to read those. Hints and refusals aren't toasts, since they have to stay until the next move.

## The finer rules

### Moves and the picture

- A game has no Redo button. Undo can take back a Restart until a step, a Redo or a hint is taken, or
  the beach is left or reloaded. A refused step or a second Restart doesn't end that chance.
- A drag steps once it's a little way into the next spot, so a shaky hand takes no extra steps.
- A key that types a letter outside the Latin alphabet, or a vowel sign or tone mark as in Thai, acts as
  the key in its place on a US keyboard.
- Only a shell that's home is drawn inside a dish, and the raker stands back for it. Others on that
  spot lie outside the rim, and then the one that's home has a tick in place of its sparkles.

### Hints and prizes

- A hint costs the pearl until the beach starts afresh, or its walk is dropped. Restart doesn't clear
  it, and nor does leaving an unfinished walk.
- Only a winning step or a winning Redo awards a prize. Restoring a walk doesn't, and nor does making
  a beach. The win that solves the last unsolved named beach says "That's all 18 beaches!", and no later
  one does.
- The search for a hint has no limit, and the page waits for it. While a hint is showing, asking again
  changes nothing, its words included, and adds no wait.
- That wait is a few milliseconds on most beaches, and tenths of a second on the rare worst. On a made
  beach, **the longest wait found is about 3.5 seconds**, in Chromium on a Linux server, so a phone may
  take several times that. A search for slow beaches found it, on 7 by 6 spots with four rocks, and a
  longer search might find worse. That beach can be made on the page, by changing beach 18's rocks.
  test/hint.py has it, and times it.

### Addresses

- Today's beach goes by the player's own date. Next beach goes through the named beaches in order. From
  the last of them, or from any other place, it goes to a new wild one, which is medium after a made one.
- An address whose `beach` names none, even an empty one, opens the same beach as an address without
  it: the first unsolved one, or else today's. The page says so until the player acts, even if that
  beach was left at high tide.
- A made beach's address holds its name, the beach and the walk as far as the last wave. So the same
  beach under another name, or from another walk, has another address and its own prize. The address
  names no beach if it's cut short, exceeds 7 columns or 6 rows, or breaks a rule of making.
- A draft is shown at the current beach's address, with `&making` added. A browser that has no draft
  opens that beach. It's also where another draft would start from.

### Drafts and rocks

- Beaches asks before starting another draft. A draft's size stays fixed, and making changes no beach's
  saved walk.
- A picked rock starts over the raker. Choosing sand puts a rock there, and choosing a rock lifts it, as
  Take off and Delete do. Either is one change, and moves no shell and not the raker.
- A rock can't go on a shell or the raker, nor where it would cut any sand off from the raker, so a
  corner is filled from the inside out. One with no sand beside it can't be lifted until it has some.
  After a refusal, the rock stays picked. There's no limit on their number.
- A new rock changes only grooves that drained through its spot. Of the spots that no longer drain,
  the one that was fewest grooves from the rock, and is beside sand that does, turns its groove there.
  That repeats until all the sand drains. A tie goes to the higher spot, then the one further left,
  and a groove tries up, right, down and left in turn.
- A lifted rock leaves a groove to its first neighbor that's sand, in that same order, and changes no
  other. So only Undo turns grooves back.
- After a click or a tap on either wave list, or on its label, the keys act on the beach whenever the
  list is closed. A list that's reached by Tab keeps them.
- A name has up to 30 characters as a reader counts them, so a letter with its accents is one, and
  so is an emoji. A longer one is refused, not cut. A blank one becomes "A homemade beach".

### Saving

- Each beach keeps its steps, its undone steps and whether a hint was taken, even at high tide.
  Choosing the beach that you're on is like leaving it and coming back.
- The walks of all 18 named beaches are kept, and of the 30 others whose walks changed last. Only
  looking at a beach pushes none out, and a won beach has no walk to count.
- After reloading or leaving, Undo in Lay out takes the earlier changes as one, and Redo the undone
  ones, so it still reaches the furthest layout. Each also stops at the recording's layout, if that's on
  its way. A new change ends Redo.
- Beaches lists the 12 that were last finished in this browser, newest first, each address once.
- A saved walk or draft that's damaged, or that breaks the rules, is dropped whole.
- Where the browser can't save, the game still plays, and a beach can still be finished and shared. The
  walks and the draft then last until the page is reloaded.

### Two tabs

- No tab's walk or draft moves by itself. Two tabs on different beaches keep both walks. On one beach
  the later change is kept whole, with that tab's record of hints.
- If another tab has changed or replaced the draft, then Go on making, or any move that would be saved,
  shows the newer draft instead, and says "This draft was changed in another tab." That ends a drag. A
  tab that had left the draft comes back to the newest, and says nothing of it.
- Finishing in one tab spares a different draft that another has saved since. A tab whose draft was
  finished elsewhere may go on with it.
