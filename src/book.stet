// The levels, which tell of one rainy day.
import random
import ./builder { Recipe }
import ./level { Level }

pub const recipes: List<Recipe> = [
  Recipe {
    title: "First Drops",
    story: """
      The first drop fell on a #quality #creature, who #deed under a #thing until it was time for tea.
      """,
    width: 32,
    flowers: 1,
    changes: 1,
    decoys: 2,
  },
  Recipe {
    title: "The Fork",
    story: """
      I lent a #creature a #thing to keep off the rain. It was a #quality one, but I had no other, and
      he #deed #manner.
      """,
    width: 32,
    flowers: 1,
    changes: 1,
    decoys: 3,
    needs_fork: true,
  },
  Recipe {
    title: "Drizzle",
    story: """
      By ten the #quality #creature had set out a #thing to catch the drips, and a #creature #deed in
      it as if it were a #quality boat.
      """,
    width: 34,
    flowers: 1,
    changes: 2,
    decoys: 2,
  },
  Recipe {
    title: "Two by Two",
    story: """
      Up the path came a #creature and a #quality #creature, two by two, with a #thing to sit on and a
      #quality #thing to hold over it.
      """,
    width: 36,
    flowers: 2,
    changes: 2,
    decoys: 3,
  },
  Recipe {
    title: "The Leaking Shed",
    story: """
      The roof of the shed let in so much rain that the #quality #creature #deed all day on top of a
      #thing, as my #quality #thing went by #manner on its way out to sea.
      """,
    width: 36,
    flowers: 2,
    changes: 2,
    decoys: 4,
  },
  Recipe {
    title: "A Wet Picnic",
    story: """
      We ate our lunch in a #quality #thing. The #creature cut the cake, the #creature #deed #manner,
      and I did my best to pour the tea out of a #quality #thing.
      """,
    width: 40,
    flowers: 2,
    changes: 3,
    decoys: 2,
  },
  Recipe {
    title: "The Puddle Regatta",
    story: """
      At two a #quality #creature set sail in a #thing, with a #thing for a mast. On the far bank a
      #creature #deed #manner, for she had bet her #quality #thing that he was sure to sink.
      """,
    width: 38,
    flowers: 2,
    changes: 3,
    decoys: 3,
  },
  Recipe {
    title: "Thunder",
    story: """
      The sky fell like a #thing down a stair. A #quality #creature #deed in my hood, a #creature
      #deed up my sleeve, and I told them #manner that it was only a #quality #thing.
      """,
    width: 44,
    flowers: 3,
    changes: 3,
    decoys: 3,
  },
  Recipe {
    title: "The Printer's Cellar",
    story: """
      In a #quality cellar a #creature set type all day. He had a #thing for a desk and a #thing to sit
      on, and he #deed #manner as a #quality #creature ran off to mop up the ink.
      """,
    width: 44,
    flowers: 3,
    changes: 3,
    decoys: 4,
  },
  Recipe {
    title: "Cloudburst",
    story: """
      Then it all came down at once. I saw a #creature go by on a #thing, a #quality #creature in a
      #thing, and a #creature who #deed #manner on the lid of my #quality #thing as if he did so
      every day.
      """,
    width: 42,
    flowers: 2,
    changes: 4,
    decoys: 3,
    needs_fork: true,
  },
  Recipe {
    title: "The Flood",
    story: """
      By dusk the lawn was a lake. A #quality #creature ran a ferry to the gate in a #thing, at a fee
      of one #thing a trip, and a #creature who had no fare #deed #manner on top of the #quality
      #thing.
      """,
    width: 44,
    flowers: 3,
    changes: 4,
    decoys: 3,
  },
  Recipe {
    title: "Clearing",
    story: """
      At last the rain let up. A #quality #creature hung his #thing out to dry, a #creature #deed
      #manner in the sun, and I sat on a #quality #thing to put it all in a book, with a #quality
      #creature to turn the page and not one drop in the ink.
      """,
    width: 44,
    flowers: 3,
    changes: 4,
    decoys: 4,
  },
]

// Each seed gives the same stories with other words, and so other puzzles.
pub fn level(page: Size, seed: u64) -> Level {
  claim recipes[page].is_met_by(result.puzzle)

  var rng = random.stream(seed, page)
  builder.build(recipes[page], edit rng)
}
