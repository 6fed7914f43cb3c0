// The named beaches, in the order that they teach the game. Each seed was picked by counting the
// walks that win, so that a beach is unlikely to be solved by accident.
import ./beach { Few, Tide }
import ./generator { Recipe }
import ./grid { Extent }
import ./shells { Shape }

pub data Cove { name: Text, advice: Text, recipe: Recipe, seed: Int }

pub const coves_per_stretch = 6
pub const stretches: List<Text> = ["The Shallows", "The Rock Pools", "The Far Strand"]

pub fn recipe(size: (Extent, Extent), dishes: [Shape], tide: Tide, rocks: Size = 0) -> Recipe {
  Recipe { columns: size.0, rows: size.1, rocks, dishes, tide }
}

pub const coves: List<Cove> = [
  Cove {
    name: "First Footprints",
    advice: "Every groove drains to you. Tap a ring or use the arrow keys to walk to the bowl, and the wave will bring the scallop.",
    recipe: recipe((4, 3), [:bowl], Tide { stride: 3, waves: 1, reach: 4 }),
    seed: 102,
  },
  Cove {
    name: "Second Wave",
    advice: "A wave carries a shell only so far. The dots show where it would go if the wave came now.",
    recipe: recipe((4, 3), [:bowl], Tide { stride: 3, waves: 2, reach: 3 }),
    seed: 204,
  },
  Cove {
    name: "Odd Couple",
    advice: "Each shell has its own bowl, and slides over any other.",
    recipe: recipe((4, 4), [:bowl, :bowl], Tide { stride: 3, waves: 2, reach: 4 }),
    seed: 303,
  },
  Cove {
    name: "Short Cut",
    advice: "Step into a shell's stream, and it turns off there to follow your trail.",
    recipe: recipe((5, 4), [:bowl, :bowl], Tide { stride: 4, waves: 2, reach: 4 }),
    seed: 412,
  },
  Cove {
    name: "Crossed Paths",
    advice: "Cross your own trail, and shells will skip the loop that you walked.",
    recipe: recipe((5, 4), [:bowl, :bowl], Tide { stride: 3, waves: 3, reach: 3 }),
    seed: 503,
  },
  Cove {
    name: "Three's Company",
    advice: "A shell that's home stays home, so you can rake over its route afterward.",
    recipe: recipe((5, 4), [:bowl, :bowl, :bowl], Tide { stride: 3, waves: 3, reach: 4 }),
    seed: 603,
  },
  Cove {
    name: "Soft Landing",
    advice: "A square saucer is too flat to catch a shell. The wave has to stop it exactly there.",
    recipe: recipe((4, 3), [:saucer], Tide { stride: 3, waves: 1, reach: 3 }),
    seed: 702,
  },
  Cove {
    name: "Stepping Stones",
    advice: "Neither you nor a groove can cross a rock.",
    recipe: recipe((5, 4), [:saucer], Tide { stride: 3, waves: 2, reach: 3 }, rocks: 3),
    seed: 806,
  },
  Cove {
    name: "Cup and Saucer",
    advice: "Shells stop at your feet, so you can stand on a saucer to land one.",
    recipe: recipe((5, 4), [:bowl, :saucer], Tide { stride: 3, waves: 2, reach: 4 }, rocks: 2),
    seed: 907,
  },
  Cove {
    name: "The Long Way Round",
    advice: "If a shell would overshoot its saucer, give it a longer road.",
    recipe: recipe((5, 5), [:saucer, :saucer], Tide { stride: 3, waves: 3, reach: 3 }, rocks: 3),
    seed: 1006,
  },
  Cove {
    name: "Choppy Water",
    advice: "The waves are quick and weak here. Keep every shell moving the right way.",
    recipe: recipe(
      (6, 4),
      [:bowl, :saucer, :bowl],
      Tide { stride: 2, waves: 5, reach: 2 },
      rocks: 3,
    ),
    seed: 1107,
  },
  Cove {
    name: "Long Rollers",
    advice: "There are only two waves, but they carry a long way.",
    recipe: recipe(
      (6, 5),
      [:bowl, :bowl, :saucer],
      Tide { stride: 5, waves: 2, reach: 6 },
      rocks: 4,
    ),
    seed: 1218,
  },
  Cove {
    name: "Oxbow",
    advice: "You have to visit every dish. The question is in which order.",
    recipe: recipe((6, 5), [:bowl, :bowl, :bowl], Tide { stride: 4, waves: 3, reach: 5 }, rocks: 2),
    seed: 1301,
  },
  Cove {
    name: "High Tea",
    advice: "With three saucers, every groove counts.",
    recipe: recipe(
      (6, 5),
      [:saucer, :saucer, :saucer],
      Tide { stride: 3, waves: 3, reach: 4 },
      rocks: 3,
    ),
    seed: 1408,
  },
  Cove {
    name: "Beachcomber",
    advice: "Some shells will come to you, if you leave their streams alone.",
    recipe: recipe(
      (6, 5),
      [:bowl, :bowl, :bowl, :bowl],
      Tide { stride: 3, waves: 4, reach: 4 },
      rocks: 3,
    ),
    seed: 1507,
  },
  Cove {
    name: "The Narrows",
    advice: "Work backward from where the last wave has to leave things.",
    recipe: recipe(
      (7, 5),
      [:bowl, :saucer, :saucer],
      Tide { stride: 4, waves: 3, reach: 5 },
      rocks: 5,
    ),
    seed: 1619,
  },
  Cove {
    name: "Delta",
    advice: "One good trail can serve several shells.",
    recipe: recipe(
      (7, 5),
      [:saucer, :bowl, :saucer, :bowl],
      Tide { stride: 3, waves: 4, reach: 4 },
      rocks: 3,
    ),
    seed: 1722,
  },
  Cove {
    name: "Spring Tide",
    advice: "This is the largest beach of all. Take your time: the sea waits for your steps.",
    recipe: recipe(
      (7, 6),
      [:bowl, :saucer, :bowl, :saucer],
      Tide { stride: 5, waves: 3, reach: 6 },
      rocks: 5,
    ),
    seed: 1807,
  },
]
