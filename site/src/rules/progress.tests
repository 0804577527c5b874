import json
import ./plates { deal }

test "a game that's saved after every move is the game that was played" (moves: List<Move>) {
  plate = deal(26)
  var game = Game(plate), progress = Progress()
  for move in moves {
    _ = game.play(move) catch _ {}
    _ = progress.play(26, plate, [move]) catch _ {}
    progress = json.decode<Progress>(json.encode(progress))
    expect progress.game(26, plate) == game and progress.is_wiped(26) == game.is_wiped
  }

  expect progress.game(27, plate) == Game(plate)
}

test "a save with too many peepholes opens only those that are allowed" {
  scratched = List.filled_by(8, x => Square { x, y: 7 })
  progress = Progress { attempts: Map.of([1], number => (number, Attempt { scratched })) }
  expect progress.game(1, deal(1)).scratched == scratched[..3]
}

test "the next plate skips those that are done, and wraps round" {
  var progress = Progress()
  for number in [1, 99, 100] { progress.attempts[number] = Attempt { is_wiped: true } }
  progress.attempts[2] = Attempt { marks: [Point { x: 1, y: 1 }] }
  expect progress.next_painted(97) == 98 and progress.next_painted(98) == 2
  for number in 1..=100 { progress.attempts[number] = Attempt { is_wiped: true } }
  expect progress.next_painted(50) is none
}

test "a harder plate is the next level's first that isn't done" {
  var progress = Progress()
  progress.attempts[26] = Attempt { is_wiped: true }
  expect progress.next_harder(25) == 27 and progress.next_harder(26) == 51
  expect progress.next_harder(76) is none
}
