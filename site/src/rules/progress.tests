import json
import ./plates { deal }

test "a game that's saved after every move is the game that was played" (moves: List<Move>) {
  plate = deal(26)
  var game = Game(plate), progress = Progress()
  for move in moves {
    _ = game.play(move) catch _ {}
    _ = progress.play(26, plate, [move]) catch _ {}
    progress = json.decode<Progress>(json.encode(progress))
    expect progress.game(26, plate) == game and progress.is_wiped(26) == game.is_wiped
  }

  expect progress.game(27, plate) == Game(plate)
}

// Neighboring plates, and one that's fifty on, so that a slip in a key would mix them up.
type Choice = first | second | far

test "moves on several plates, some of them refused, each go to their own game" (
  turns: List<(Choice, List<Move>)>,
) {
  numbers: [PlateNumber; 3] = [1, 2, 51]
  plate = deal(1)
  var games = List.filled(3, Game(plate)), progress = Progress(), last_played = 1
  for (choice, moves) in turns {
    i = Int(choice)
    _ = progress.play(numbers[i], plate, moves) catch _ {}
    var tried = copy games[i], is_allowed = true
    for move in moves {
      _ = tried.play(move) catch _ { is_allowed = false }
    }

    if is_allowed {
      games[i] = tried
      last_played = numbers[i]
    }

    progress = json.decode<Progress>(json.encode(progress))
    expect numbers.map(number => progress.game(number, plate)) == games
    expect progress.last_played == last_played
  }
}

// The other tests read back what the same code wrote, and would miss a change of format.
test "a save from the first release still opens" {
  progress = json.decode<Progress>(
    `{"last_played":26,"attempts":[[26,{"scratched":[{"x":0,"y":7}],"marks":[{"x":6,"y":1}],"is_wiped":true}]]}`
  )

  game = progress.game(progress.last_played, deal(26))
  expect game.scratched == [Square { x: 0, y: 7 }] and game.outcome()?.found == 1
}

test "a save with too many peepholes opens only those that are allowed" {
  scratched = List.filled_by(8, x => Square { x, y: 7 })
  progress = Progress { attempts: Map.of([1], number => (number, Attempt { scratched })) }
  expect progress.game(1, deal(1)).scratched == scratched[..3]
}

test "the next plate skips those that are done, and wraps round" {
  var progress = Progress()
  for number in [1, 99, 100] { progress.attempts[number] = Attempt { is_wiped: true } }
  progress.attempts[2] = Attempt { marks: [Point { x: 1, y: 1 }] }
  expect progress.next_painted(97) == 98 and progress.next_painted(98) == 2
  for number in 1..=100 { progress.attempts[number] = Attempt { is_wiped: true } }
  expect progress.next_painted(50) is none
}

test "a harder plate is the next level's first that isn't done" {
  var progress = Progress()
  progress.attempts[26] = Attempt { is_wiped: true }
  expect progress.next_harder(25) == 27 and progress.next_harder(26) == 51
  expect progress.next_harder(76) is none
}
