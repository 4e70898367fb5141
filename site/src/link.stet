// How a design is spelled in a link. Links outlive releases, so this format mustn't change.
//
// It's base64 of 16-bit numbers, then the name, then a CRC-32 of both. The numbers are the version,
// the rig, 1 if it may reverse, the entrance, the gate, a count and then that many pieces, and a
// count and then that many notches. A piece is its kind, its x and its y.
//
// Version 2 also has the par, right after the version. A design with no par of its own is still
// spelled in version 1, since its yard's id, and so its tile and ride, depend on the spelling.
import codec
import crc { crc32 }
import cursor
import ./design { Design, Par }
import ./layout { Kind, Layout, Piece }
import ./rig { Rig, Wheel }

const prefix = "yard="
const version_without_par = 1
const version_with_par = 2

// A lump is its wheel's number, and a bowl is its radius, which is larger than any of those.
fn number_of(kind: Kind) -> Int {
  match kind {
    :lump(wheel) => Int(wheel)
    :bowl(radius) => radius
  }
}

fn kind_of(number: Int) -> Kind {
  if Wheel.all.get(number) is some(wheel) { :lump(wheel) } else { :bowl(number) }
}

// The part of the link that follows its "#".
pub fn fragment_for(design: Design) -> Text { sealed(bytes_of(design)) }

fn bytes_of(design: Design) -> List<u8> {
  Layout { rig, allows_reversing, entrance, gate, pieces } = design.layout
  var numbers: List<Int> = if design.par is some(par) {
    [version_with_par, par]
  } else {
    [version_without_par]
  }

  numbers.extend([Int(rig), Int(allows_reversing), entrance, gate, pieces.size])
  for piece in pieces { numbers.extend([number_of(piece.kind), piece.x, piece.y]) }
  numbers.push(design.notches.size)

  var bytes = List<u8>()
  for number in numbers { bytes.put_be16(u16(number)) }
  for notch in design.notches { bytes.put_be16(notch) }
  bytes.extend(design.name)
  bytes
}

fn sealed(take bytes: List<u8>) -> Text {
  bytes.put_be32(crc32(0, bytes))
  prefix + codec.base64_url(bytes)
}

pub fn design_in(fragment: Str) -> Design? {
  bytes = try codec.from_base64_exact(try fragment.strip_prefix(prefix), codec.base64_url_safe)
  if bytes.size < 4 { return none }
  design = try (design_from(bytes[..bytes.size - 4]) catch _ { return none })

  // Spelling it again checks the version and the CRC.
  if fragment_for(design) == fragment { design } else { none }
}

fn design_from(bytes: [u8]) -> Design? {
  var input = cursor.new(bytes)
  version = input.be16()
  par: Par? = if version == version_with_par { try Par.of(input.be16()) } else { none }
  var layout = Layout {
    rig: try Rig.all.get(input.be16()),
    allows_reversing: input.be16() == 1,
    entrance: input.be16(),
    gate: input.be16(),
  }

  for _ in 0..input.be16() {
    layout.pieces.push(Piece { kind: kind_of(input.be16()), x: input.be16(), y: input.be16() })
  }

  notches = List.filled_by(input.be16(), _ => input.be16())
  Design.from_parts(try input.rest.utf8(), layout, notches, par: par)
}
