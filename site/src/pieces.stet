// Laying, moving and removing the workshop's lumps and bowls.
import ./entries
import ./game
import ./layout { Kind, Piece, max_radius, min_radius }
import ./rig { Wheel }
import ./vector { Vector }
import ./workshop { rearrange }

// What a press on the yard does. One that's within `reach` of a piece's rim picks that piece up.
pub table Tool | label: Str | reach: F64 {
  ride         | "Ride"     | 0.0
  lump         | "Lump"     | 0.0
  bowl         | "Bowl"     | 0.0
  move         | "Move"     | 28.0
}

pub var tool = Tool.ride
pub live is_arranging = game.is_in_workshop and @tool != :ride

pub live all: List<Piece> = game.design?.layout.pieces else []
pub live wheels = Wheel.all.filter(wheel => game.ride.pose().place_of(wheel) is not none)

// The piece that was last laid or picked up.
pub var chosen_index: Int? = none
pub live chosen = @all.get(try @chosen_index)

var next_wheel = Wheel.back
var next_radius = 30

pub live next_kind: Kind? = match @tool {
  :lump => :lump(if @wheels.has(@next_wheel) { @next_wheel } else { :back })
  :bowl => :bowl(@next_radius)
  :ride | :move => none
}

// A piece that a pointer is carrying. The yard doesn't change until it's put down. A new piece has
// no index.
data Grip { pointer: Int, index: Int?, piece: Piece, offset: Vector }

var grip: Grip? = none
pub live carried = @grip?.piece

task ride_on_entering {
  restart on game.is_in_workshop

  @tool = :ride
  @chosen_index = none
}

// A key may change the pieces during a drag, and the index would then be another's.
task let_go {
  restart on @all, @tool

  @grip = none
}

pub fn choose_tool(wanted: Tool) { @tool = wanted }
pub fn choose(index: Int?) { @chosen_index = index }

pub fn choose_next(kind: Kind) {
  match kind {
    :lump(wheel) => @next_wheel = wheel
    :bowl(radius) if min_radius <= radius <= max_radius => @next_radius = radius
    :bowl(_) => entries.refuse(:bad_radius)
  }
}

pub fn press(pointer: Int, place: Vector) {
  if @grip is some(held) and held.pointer != pointer { return }
  if @all.min_by(piece => gap(piece, place)) is some(piece) and gap(piece, place) < @tool.reach {
    @chosen_index = @all.find(piece)
    @grip = Grip { pointer, index: @chosen_index, piece, offset: piece.center() - place }
  } else if @next_kind is some(kind) {
    // A new bowl takes its radius from a field.
    if kind is :bowl(_) and entries.is_press_refused { return }
    @grip = Grip { pointer, index: none, piece: piece_at(kind, place), offset: Vector {} }
  }
}

pub fn drag(pointer: Int, place: Vector) {
  if edit @grip is some(held) and held.pointer == pointer {
    held.piece = piece_at(held.piece.kind, place + held.offset)
  }
}

pub fn release(pointer: Int) {
  if @grip?.pointer == pointer and @grip.take() is some(held) { put(held.piece, held.index) }
}

pub fn cancel(pointer: Int) {
  if @grip?.pointer == pointer { @grip = none }
}

// The arrows move the chosen piece by 1 cm, or by 10 with Shift.
pub fn press_key(event: KeyEvent) {
  if not @is_arranging or event.in_text_field or event.ctrl or event.alt or event.meta { return }
  var piece = copy (@chosen else return)
  stride = if event.shift { 10 } else { 1 }
  match event.key {
    "ArrowLeft" => piece.x -= stride
    "ArrowRight" => piece.x += stride
    "ArrowUp" => piece.y -= stride
    "ArrowDown" => piece.y += stride
    "Delete" | "Backspace" => return remove_chosen()
    else => return
  }

  event.prevent_default()
  put(piece, @chosen_index)
}

pub fn remove_chosen() {
  piece = @chosen else return
  rearrange(it => it.pieces.retain(other => other != piece))
  @chosen_index = none
}

// Puts the piece in place of the one at `index`, or else adds it.
pub fn put(piece: Piece, index: Int?) {
  var changed = copy @all
  if index is some(at) { changed[at] = piece } else { changed.push(piece) }
  if rearrange(it => it.pieces = changed) { @chosen_index = changed.find(piece) }
}

fn gap(piece: Piece, place: Vector) -> F64 {
  piece.center().distance_to(place) - F64(piece.radius())
}

fn piece_at(kind: Kind, place: Vector) -> Piece {
  Piece { kind, x: place.x.round().to_int_clamped(), y: place.y.round().to_int_clamped() }
}
