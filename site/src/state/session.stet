// The plate that's on the bench, and the game that's being played on it.
import router
import storage
import ../picture/motion { wipe_time }
import ../rules/game { Move, Outcome, Refusal }
import ../rules/plates { PlateNumber, deal }
import ../rules/progress { Progress }
import ../rules/rulers { rulers_for }

// Only `:unsent` outlasts a browser that's killed. Earlier releases saved in `:local`, and a game
// that's there is carried over by the first move.
live saved_earlier = storage.slot("peepholes", Progress())
live saved = storage.slot("peepholes", @saved_earlier.value, area: :unsent)
pub live progress = @saved.value

// The address names the plate, so that it can be sent to a friend. Without one, the page takes up
// where it was left. That's read once, or another tab's moves would change the plate in this one.
var opening_number = @progress.last_played
pub live number: PlateNumber = number_in_address() else @opening_number

fn number_in_address() -> PlateNumber? { PlateNumber.of(try (try router.query("plate")).to_int()) }

pub fn open(wanted: Int) { router.push("?plate={wanted}") }

live plate = deal(@number)
pub live game = @progress.game(@number, @plate)
pub live sights = @game.sights()
pub live rulers = rulers_for(@sights)
pub live outcome = if wipe.running { none } else { @game.outcome() }

// This is none while that plate has its paint.
pub fn outcome_of(wanted: PlateNumber) -> Outcome? {
  @progress.game(wanted, deal(wanted)).outcome()
}

// A move is made on the newest save, which a tab that was frozen may not have heard of.
pub fn catch_up() { @saved.read_again() }

// Why the last move was refused, if it was.
pub var refusal: Refusal? = none

pub fn forget_refusal() { @refusal = none }

pub fn play(moves: [Move]) {
  @refusal = none
  if moves.is_empty() { return }
  (this_number, this_plate) = (@number, @plate)
  @saved.change(it => it.play(this_number, this_plate, moves)) catch reason { @refusal = reason }
}

pub fn repaint_all() { @saved.set(Progress()) }

// Whether this plate was wiped just now, and not on an earlier visit.
pub var is_newly_wiped = false

// This runs for as long as the squeegee does, so that the result isn't told before it's seen.
pub action wipe() {
  restart if running

  play([:wipe])
  @is_newly_wiped = true
  await sleep(wipe_time)
}

task follow_plate {
  restart on @number

  @is_newly_wiped = false
  wipe.stop()
}
