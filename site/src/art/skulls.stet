// The four kinds of skull. Each is drawn 100 long, from the neck's joint to the tip of the snout.
import ../rules/animal { Head }

pub const drawn_length = 100.0

// `horns` and `teeth` go behind the cranium. The jaw turns about the point (16, 10).
pub data Skull { horns: Text, teeth: Text, cranium: Text, hollows: Text, jaw: Text }

pub fn drawing(head: Head) -> Skull {
  match head {
    :horned => horned
    :beaked => beaked
    :toothed => toothed
    :tusked => tusked
  }
}

const horned = Skull {
  horns: "M 29 -22 C 28 -44 4 -56 -20 -42 C 0 -46 11 -36 12 -20 Z"
    + " M 37 -21 C 40 -40 26 -54 6 -55 C 20 -48 26 -36 23 -21 Z",
  teeth: "M 48 8 v 7 h 7 v -7 Z M 55 8 v 7 h 7 v -7 Z M 62 8 v 7 h 7 v -7 Z M 88 7 l 1 8 h 7 l 1 -8 Z",
  cranium: "M -1 2 C -6 -14 6 -26 24 -25 C 38 -25 46 -18 58 -13 C 72 -8 88 -7 97 -2"
    + " C 102 2 101 9 96 10 L 44 11 C 36 15 24 15 16 10 C 8 12 1 9 -1 2 Z",
  hollows: "M 24 -8 a 9.5 9 0 1 0 0 -0.1 Z M 78 -2 q 9 -2 15 4 q -9 2 -15 -4 Z",
  jaw: "M 11 6 C 8 22 20 31 34 28 C 52 25 72 22 92 21 C 97 20 97 15 92 15 L 46 17 C 36 18 28 14 25 6 Z",
}

const beaked = Skull {
  horns: "M 38 -26 C 34 -46 16 -54 -2 -52 C 6 -46 8 -43 9 -40 C 0 -43 -8 -42 -15 -38"
    + " C -6 -34 -3 -31 -1 -27 C -7 -27 -13 -24 -17 -19 L 6 -12 Z",
  teeth: "",
  cranium: "M 0 2 C -6 -16 6 -30 24 -30 C 36 -30 43 -24 49 -19 C 74 -24 100 -10 100 19"
    + " C 94 10 86 8 76 8 L 44 9 C 36 14 24 15 16 10 C 8 12 2 9 0 2 Z",
  hollows: "M 14 -10 a 12 12 0 1 0 0 -0.1 Z M 54 -10 q 9 -5 17 2 q -9 3 -17 -2 Z",
  jaw: "M 11 6 C 12 18 24 22 40 22 C 58 25 76 23 88 13 L 44 13 C 34 15 28 12 25 6 Z",
}

const toothed = Skull {
  horns: "M 18 -22 l 3 -15 l 10 13 Z M 31 -23 l 6 -11 l 6 14 Z M 6 -17 l -4 -13 l 14 7 Z",
  teeth: "M 42 8 l 4 10 l 4 -10 l 5 12 l 4 -12 l 5 10 l 4 -10 l 5 13 l 4 -13 l 5 10 l 4 -10 l 5 13 l 5 -13 Z",
  cranium: "M 0 4 C -4 -12 6 -24 24 -26 C 38 -27 46 -20 58 -17 C 68 -14 76 -14 82 -16"
    + " C 96 -18 102 -4 99 8 C 80 12 60 8 42 11 C 34 15 24 15 16 11 C 8 13 2 10 0 4 Z",
  hollows: "M 22 -11 a 8 8.5 0 1 0 0 -0.1 Z M 46 -10 q 14 0 24 7 q -12 6 -23 4 Z"
    + " M 84 -8 a 4.5 3.2 0 1 0 0 -0.1 Z M 9 -9 q 7 2 7 13 q -8 0 -7 -13 Z",
  jaw: "M 9 6 C 6 22 20 32 38 30 C 56 28 76 29 92 27 C 98 25 98 19 94 18 L 44 19 C 34 19 28 14 25 6 Z",
}

const tusked = Skull {
  horns: "M 74 -9 C 80 -20 82 -32 79 -45 C 93 -34 97 -18 94 -4 Z M 54 -16 C 58 -22 59 -27 58 -33 C 67 -27 70 -19 69 -10 Z",
  teeth: "M 72 6 C 72 20 76 31 85 38 C 81 26 82 16 83 6 Z M 46 8 v 7 h 8 v -7 Z M 54 8 v 7 h 8 v -7 Z",
  cranium: "M 0 4 C -3 -8 -4 -22 3 -33 C 16 -30 28 -28 40 -23 C 56 -16 76 -12 94 -8"
    + " C 102 -5 102 8 95 10 L 44 11 C 36 16 24 16 16 11 C 8 13 2 10 0 4 Z",
  hollows: "M 23 -9 a 8.5 8 0 1 0 0 -0.1 Z M 85 -1 q 7 -3 10 3 q -6 3 -10 -3 Z",
  jaw: "M 9 6 C 4 26 18 34 34 31 C 50 28 70 26 86 23 C 91 21 91 15 86 15 L 46 17 C 36 18 28 14 25 6 Z",
}
