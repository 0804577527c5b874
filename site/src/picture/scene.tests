// The rules' own tests say what the peepholes give. These see that all of it reaches the canvas.
import test_tabs { wait }
import ../helpers/canvas { color, drawn_rings, look_at, looks_round, shows_near }
import ../helpers/player { choose, open_game, point, press }
import ../rules/grid { all_squares, names_of, square_under }
import ../rules/peephole { look }
import ../rules/plates { deal }
import ../rules/rulers { grazed_points, rulers_for }

with test_tabs

test "with every peephole spent, each one is drawn with its walls, rulers and rings" {
  set_time_limit(120s)
  film = deal(76).layout.film
  var squares = film.junctions.filter_map(square_under)
  for square in all_squares() {
    is_free = squares.all(other => other.center().distance_to(square.center()) > 1.2)
    if squares.size < 7 and is_free and look(film, square).pieces.any(it => it.length() > 0.5) {
      squares.push(square)
    }
  }

  tab = open_game("/?plate=76")
  for square in squares { press(tab, square.center().x, square.center().y) }
  point(tab, -0.6, 4.0)
  wait(2s)
  expect squares.size == 7
  sights = squares.map(square => look(film, square))
  for square in squares { expect looks_round(tab, square.center(), 0.45).has(:glass) }

  // Against the dark glass, a wall's core is nearly white, whatever its hue.
  for piece in sights.flat_map(sight => sight.pieces).filter(piece => piece.length() > 0.2) {
    middle = (piece.from + piece.to) / 2.0
    core = color(tab, middle.x, middle.y)
    expect min(core.r, min(core.g, core.b)) > 150
  }

  spans = rulers_for(sights).map(ruler => ruler.span)
  expect spans.size == film.walls.size
  expect drawn_rings(tab) == names_of(grazed_points(spans))
}

test "on a plate with the most walls, each of the seven gets its ruler" {
  set_time_limit(120s)
  film = deal(60).layout.film
  tab = open_game("/?plate=60")
  for junction in film.junctions { press(tab, junction.x, junction.y) }
  point(tab, -0.6, 4.0)
  wait(2s)
  expect film.walls.size == 7
  for wall in film.walls {
    expect shows_near(tab, (wall.from.x + wall.to.x) / 2.0, (wall.from.y + wall.to.y) / 2.0, :ruler)
  }
}

test "the point that a fork's arm grazes is ringed" {
  tab = open_game()
  press(tab, 4.5, 3.5)
  choose(tab, :fork)
  press(tab, 2.6, 3.9)
  point(tab, 7.0, 7.0)
  wait(1s)
  expect look_at(tab, 2.15, 6.0) == :fork and look_at(tab, 3.15, 6.0) == :paint
}
