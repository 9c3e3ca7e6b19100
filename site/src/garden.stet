// The garden's ponds, in the order that they teach the game.
import ./basin { Basin, Square }
import ./pond { Pond }
import ./water { Move, Touch }

pub data Lesson { title: Text, advice: Text, pond: Pond }

// A constant is worked out by the compiler, so a pond that can't be built stops the build.
pub const lessons: List<Lesson> = [
  Lesson {
    title: "First Ring",
    advice: "Ripples have broken the moon. Wait two beats for these four crests to meet in a ring, then touch it with a trough.",
    pond: pond_of(
      """
        # . . . #
        . . . . .
        . . . . .
        . . . . .
        # . . . #
        """,
      [trough(2, 2, beat: 2)],
    ),
  },
  Lesson {
    title: "The Other Hand",
    advice: "The hollow blue ripples are troughs, so it takes a crest to cancel them. They bounce off the bank.",
    pond: pond_of(
      """
        # . . . #
        . . . . .
        . . . . .
        . . . . .
        # . . . #
        """,
      [crest(1, 1, beat: 4)],
    ),
  },
  Lesson {
    title: "Two Rings",
    advice: "Every touch takes a beat, so the other ripples move on. If a ring slips by, undo.",
    pond: pond_of(
      """
        # . . . #
        . . . . .
        . . . . .
        . . . . .
        # . . . #
        """,
      [trough(1, 3, beat: 2), crest(3, 1, beat: 3)],
    ),
  },
  Lesson {
    title: "Stepping Stones",
    advice: "A ripple that meets a stone spends one beat turning round.",
    pond: pond_of(
      """
        # . . . . #
        . . . . O .
        . . . . . .
        . . . . . .
        . O . . . .
        # . . . . #
        """,
      [trough(1, 1, beat: 1), crest(4, 3, beat: 4), crest(2, 4, beat: 6)],
    ),
  },
  Lesson {
    title: "High Water",
    advice: "Like ripples traveling together add up. One of height 2 takes two touches to cancel.",
    pond: pond_of(
      """
        # # . . . #
        . . . . . .
        . . . . . .
        . . . . . .
        . . . . O .
        # . . . . #
        """,
      [crest(3, 4, beat: 1), trough(1, 2, beat: 2), crest(3, 2, beat: 3)],
    ),
  },
  Lesson {
    title: "Half a Ring",
    advice: "Reeds absorb whatever reaches them. Cancel the two ripples that would last, and leave the rest to the reeds.",
    pond: pond_of(
      """
        # . | . #
        . . . . .
        . . . . .
        . . . . .
        # . | . #
        """,
      [trough(2, 2, beat: 3)],
    ),
  },
  Lesson {
    title: "The Reed Bed",
    advice: "Don’t spend a touch on a ripple that’s bound for the reeds.",
    pond: pond_of(
      """
        # | | . . #
        . . . . . .
        . . . . . .
        . . . . . |
        . O . . . .
        # . . . . #
        """,
      [trough(3, 4, beat: 1), trough(1, 1, beat: 3), crest(0, 2, beat: 5)],
    ),
  },
  Lesson {
    title: "Heron’s Corner",
    advice: "A ripple never leaves its row or its column. Look for the places where lasting ripples cross.",
    pond: pond_of(
      """
        # . . . . . #
        | . . . . O .
        | . . . . . .
        . . . . . . .
        . . . . . . .
        . . O . . . .
        # . . . | | #
        """,
      [trough(4, 4, beat: 3), crest(5, 3, beat: 5), crest(2, 4, beat: 6), trough(6, 3, beat: 9)],
    ),
  },
  Lesson {
    title: "After the Rain",
    advice: "It’s busy, but waiting costs nothing. Watch it through once, and then start over.",
    pond: pond_of(
      """
        # # . . . . #
        # . . . O . .
        . . . . . . .
        . O . . . . .
        . . . . . O .
        . . . . . . .
        # . . | . # #
        """,
      [
        trough(1, 1, beat: 1),
        crest(5, 5, beat: 2),
        trough(2, 1, beat: 3),
        trough(2, 2, beat: 5),
        crest(1, 6, beat: 7),
      ],
    ),
  },
  Lesson {
    title: "A Borrowed Ripple",
    advice: "Touch three quarters of a ring, and a new ripple leaves by the gap. Another ring may be waiting for it.",
    pond: pond_of(
      """
        # . . . #
        . . . . .
        . . . . .
        . . . . .
        # . . . #
        """,
      [crest(2, 1, beat: 2), trough(2, 2, beat: 3)],
    ),
  },
  Lesson {
    title: "Passed Along",
    advice: "Each touch lends a ripple to the next.",
    pond: pond_of(
      """
        # . . . . #
        . O . . . .
        . . . . . .
        . . . . . .
        . . . . . .
        # . . . # #
        """,
      [trough(2, 3, beat: 3), crest(4, 3, beat: 5), trough(4, 4, beat: 7)],
    ),
  },
  Lesson {
    title: "Four Sentries",
    advice: "Some of these rings will never close by themselves.",
    pond: pond_of(
      """
        # . . | . . #
        . O . . . O .
        . . . . . . .
        . . . . . . .
        . . . . . . .
        . O . . . O .
        # . . . . . #
        """,
      [crest(1, 6, beat: 1), trough(4, 2, beat: 2), crest(4, 4, beat: 4), trough(5, 4, beat: 5)],
    ),
  },
  Lesson {
    title: "The Long Way Round",
    advice: "A borrowed ripple may travel a long way before it’s needed.",
    pond: pond_of(
      """
        # # . . . . #
        . . . . . . |
        . O . . . . .
        . . . . . . .
        . . . . . O .
        | . . . . . .
        # . . . . # #
        """,
      [
        crest(6, 2, beat: 1),
        trough(4, 3, beat: 4),
        crest(1, 3, beat: 7),
        trough(1, 4, beat: 9),
        trough(5, 2, beat: 10),
      ],
    ),
  },
  Lesson {
    title: "Midnight",
    advice: "Before each touch, ask where its spare ripples will go.",
    pond: pond_of(
      """
        # . . . . . #
        | . O . . . |
        . . . . . . .
        . . . . . . .
        . . . . . . .
        . . . O . . O
        # . . . . O #
        """,
      [
        trough(2, 2, beat: 1),
        trough(4, 0, beat: 4),
        crest(2, 5, beat: 7),
        crest(4, 3, beat: 8),
        trough(0, 4, beat: 10),
        trough(0, 5, beat: 11),
      ],
    ),
  },
  Lesson {
    title: "Harvest Moon",
    advice: "Everything that you’ve learned, all in one pond.",
    pond: pond_of(
      """
        # . . . . . #
        . . O . . . .
        . . . . . O .
        . . . . . . .
        . O . . . . .
        . . . . O . .
        # | . . . . #
        """,
      [
        trough(1, 0, beat: 1),
        crest(3, 0, beat: 3),
        crest(5, 5, beat: 5),
        trough(5, 3, beat: 7),
        crest(5, 4, beat: 9),
        trough(3, 5, beat: 12),
        trough(4, 4, beat: 15),
      ],
    ),
  },
]

// A touch, and how many beats have passed when it's made.
data Cue { touch: Touch, beat: Int }

fn crest(x: Int, y: Int, beat: Int) -> Cue {
  Cue { touch: Touch { square: Square { x, y }, wave: :crest }, beat }
}

fn trough(x: Int, y: Int, beat: Int) -> Cue {
  Cue { touch: Touch { square: Square { x, y }, wave: :trough }, beat }
}

fn pond_of(drawing: Str, cues: [Cue]) -> Pond {
  var moves = List<Move>()
  for cue in cues {
    moves.grow_by(cue.beat - moves.size, :wait)
    moves.push(:touch(cue.touch))
  }

  basin = Basin.parse(drawing) else panic("a garden pond is drawn wrongly")
  Pond.build(basin, moves) else panic("a garden pond's touches don't calm it, or are too many")
}
