// Undo and Redo, and what makes one step of them.
//
// Each move is one step, in riding and in editing alike. Code that may change the ride or the
// design calls `begin_move` first, and `record_move` after each change.
import extra/undo { History }
import ./game { Snapshot }

pub type Move =
  // A whole line, or a button's press.
  | single
  // Pedaling or rubbing out.
  | riding_key
  // Any edit in the workshop but typing its name.
  | editing
  | typing

// Which key is being held down.
type Repeat = no_key | arrow | other_key

// Whether a move carries on the one before, if that was of the same kind.
table carries_on(move: Move, repeat: Repeat) -> Bool {
  :typing     | _                    => true
  :riding_key | :arrow or :other_key => true
  :editing    | :arrow               => true
  _           | _                    => false
}

var history = History<Snapshot>.new(max_steps: 100)
var repeat = Repeat.no_key

// The last move, for as long as the next may carry it on.
var last_move: Move? = none

// How things stood when that move began, until it has been recorded.
var before_move: Snapshot? = none

pub live can_undo = @history.can_undo()
pub live can_redo = @history.can_redo()

// The page reports every key before it acts, so no control has to know whether its key is held.
pub fn note_key(event: KeyEvent) {
  is_arrow = event.key.starts_with("Arrow")
  @repeat = if not event.repeat { :no_key } else if is_arrow { :arrow } else { :other_key }

  // This press may itself be refused, and its repeats mustn't then join the edit before it.
  if is_arrow and not event.repeat and @last_move == :editing { @last_move = none }
}

pub fn end_key_repeat() { @repeat = :no_key }

// Returns false if this only carries on the last move.
pub fn begin_move(move: Move) -> ignorable Bool {
  if @last_move == move and carries_on(move, @repeat) { return false }
  @last_move = move
  @before_move = game.snapshot()
  true
}

// A move becomes a step only once it has changed something, so that Undo never seems to do nothing.
// Returns whether it has.
pub fn record_move() -> ignorable Bool {
  before = @before_move else return true
  if before == game.snapshot() { return false }
  @history.record(before)
  @before_move = none
  true
}

pub fn undo() {
  var wanted = game.snapshot()
  @history.undo(edit wanted)
  forget_last_move()
  game.show(wanted)
}

pub fn redo() {
  var wanted = game.snapshot()
  @history.redo(edit wanted)
  forget_last_move()
  game.show(wanted)
}

pub fn forget_all_moves() {
  @history.clear()
  forget_last_move()
}

fn forget_last_move() {
  @last_move = none
  @before_move = none
}
