import ../rules/anatomy { Place }
import ../rules/animal

type Clue = order | across | height | tilt

fn reading(clue: Clue, order: Int, piece: Piece) -> Int {
  match clue {
    :order => order
    :across => piece.rod.middle().x.to_int_clamped()
    :height => piece.rod.middle().y.to_int_clamped()
    :tilt => piece.rod.degrees.to_int_clamped()
  }
}

// The pile isn't told the truth, but it's thrown by the same number that chose it. So this plays as
// a cheat would, by ranking a place's three inner bones by how they lie, and taking the same rank.
test "how a bone lies in the pile makes it no likelier to be the true one" {
  set_time_limit(120s)
  animals = 120
  var wins = [[0; 3]; 4]
  for number in 1..=animals {
    dealt = animal.invent(number).deal
    pieces = pile_up(dealt.heap(), 600.0, number).pieces
    for at, place in Place.all {
      inner = List
        .filled_by(pieces.size, order => order)
        .filter(order => 5 * at < pieces[order].id < 5 * at + 4)
      for clue in Clue.all {
        ranked = inner.sorted_by(order => reading(clue, order, pieces[order]))
        rank = try ranked.find_where(order => pieces[order].id == dealt.true_bone(place))
        wins[Int(clue)][rank] += 1
      }
    }
  }

  for row in wins { expect row.all(count => count < animals * 8 * 39 / 100) }
}
