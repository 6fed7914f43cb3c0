# The Walking Sand Labyrinth

A puzzle on a beach where every groove drains to you. Each step cuts one groove and smooths away
another, and every few steps a wave carries the shells downstream. Get each shell into its dish
before high tide.

There are 18 named beaches that teach the game, a beach for each day, and wild ones in three sizes.
Every beach has its own address to share. Solving one without a hint earns its pearl.

    stet run --watch    # serves it at http://127.0.0.1:8080
    stet test           # needs Node 22.15 or later, and Chromium
    stet prove
    stet release        # writes the site to site/dist

It's written in Stet, whose pages are experimental. It has been tried only in Chromium.

## Playing

Tap a ringed spot, drag the raker, or use the arrow keys or WASD. Z undoes, Y redoes, R restarts
and H gives a hint. Dots and pins show where a wave would take each shell now. Rest the mouse on a
ring to see what that step would change.

The [spec](SPEC.md) leaves these open, and this is what the game does.

- A round **bowl** catches its shell in passing. A square **saucer** needs its shell to stop on it.
- Shells stop at the raker's feet. They share spots freely, and slide over each other's dishes.
- The raker can't stand still, step diagonally or cross a rock. A rock isn't a spot, and has no groove.
- The last wave still carries the shells, and high tide comes just after it.
- Any walk that gets the shells home wins, whether or not it's the recorded one.
- A hint takes back steps until it finds a way home. Its search is limited, so on a large beach it
  may go back further than it had to.
- A hint costs the pearl for that visit to the beach. Prizes and the sound setting are saved in the
  browser, and a walk in progress isn't.

## The rules that it keeps

These are **proved**, in the files named, which are in site/src.

| Rule | File |
|-|-|
| Every spot but the raker's has exactly one groove out, to a spot beside it. The grooves never loop, and they all drain to the raker. | labyrinth.stet |
| A step cuts a groove from the old spot, smooths the one that left the new spot, and changes no other. | labyrinth.stet |
| A step is allowed just when it's onto neighboring sand and the game isn't over. | beach.stet |
| Shells move only when a wave is due, and only along the grooves that are there when it arrives. | beach.stet, shells.stet |
| A wave carries a shell that's on the sand its full reach, unless it's home or meets the raker or its bowl. A shell that's home stays there. | shells.stet, beach.stet |
| Undo and redo never gain a step on the tide. | attempt.stet |
| The walk behind a hint wins, from the step that the hint goes back to. | hints.stet |
| Awarding a prize never loses or lowers another. | collection.stet |

**Every beach is solved by its recorded walk.** The maker strolls through a random labyrinth, and
sets the dishes where the waves left the shells. The rule is then checked on every call: the walk
is replayed, and the beach is thrown away unless it wins. It's proved that no `Puzzle` gets past
that check.

These are **only tested**.

- The maker finds a beach for each seed tried, and a separate model of the rules agrees that its
  walk wins. It would panic after 5,000 failed attempts.
- The solver misses no solution, on beaches small enough to try every walk. By its search, no named
  beach can be won with a wave to spare.
- The page: keys, mouse and touch, its words and figures, the direction that a hint names,
  addresses, saving, and fitting a phone.
- The picture. Tests read pixels back for the grooves and their arrows, the raker, shells, dishes,
  the scallop's pin, the hint and the tide.

The sounds are played in tests, but nothing checks how they sound.

## The code

The files above, with grid, puzzle, maker, solver, coast, places and timeline, have no vars or
views. game.stet and travel.stet hold the state, paint/ draws the canvases, and app.stet puts the
views together. A beach is a recipe and a seed, so a change to the maker's random choices changes
every beach, including those in shared links.

The page uses Stet's look, icons, dialog, shortcuts and tooltips. It leaves two parts that might
have fit. extra/undo hides its earlier versions, which the rewinding picture and the hints have to
read. Toasts would cover the beach and fade, and a hint has to stay until the next step.
