// Splits a message into the segments that are paid for.
import ./alphabet { Encoding, Width, is_costly }

// One segment. It has the characters from `start` up to `end`, which take `used` places.
pub data Part { start: Size, end: Size, used: Int }

pub data Split { encoding: Encoding, length: Int, parts: List<Part> }

// How many places each of the message's segments has.
pub fn Split.room(self) -> Int {
  if @parts.size > 1 { @encoding.part_room } else { @encoding.whole_room }
}

pub fn split(chars: [Char]) -> Split {
  spec widths = chars.map(char => result.encoding.width(char))
  spec whole_room = if chars.any(is_costly) { 70 } else { 160 }
  spec part_room = if chars.any(is_costly) { 67 } else { 153 }
  claim (result.encoding == :unicode) == chars.any(is_costly)
  claim result.length == widths.sum()
  claim is_packed(
    result.parts,
    widths,
    if result.length <= whole_room { whole_room } else { part_room },
  )

  encoding = alphabet.encoding_for(chars)
  sizes = chars.map(char => encoding.width(char))
  length = sizes.sum()
  room = if length <= encoding.whole_room { encoding.whole_room } else { encoding.part_room }
  Split { encoding, length, parts: pack(sizes, room) }
}

// The parts have every character once and in order, and none is empty or holds more than `room`.
spec fn is_sendable(parts: [Part], widths: [Width], room: Int) -> Bool {
  (if parts.is_empty() {
    widths.is_empty()
  } else {
    parts[0].start == 0 and parts[parts.size - 1].end == widths.size
  })
    and (every i in 1..parts.size { parts[i].start == parts[i - 1].end })
    and (every part in parts { fits(part, widths, room) })
}

spec fn fits(part: Part, widths: [Width], room: Int) -> Bool {
  part.start < part.end <= widths.size
    and part.used == widths[part.start..part.end].sum()
    and part.used <= room
}

// As well as that, a part ends only where the next character wouldn't fit.
spec fn is_packed(parts: [Part], widths: [Width], room: Int) -> Bool {
  is_sendable(parts, widths, room) and every part in parts {
    part.end == widths.size or part.used + widths[part.end] > room
  }
}

// A character of two places is never cut in half, so dividing the length would sometimes count a
// segment too few.
fn pack(widths: [Width], room: Int) -> List<Part> {
  require room >= 2
  claim is_packed(result, widths, room)

  var parts = List<Part>(), start = 0, used = 0
  for at, width in widths {
    if used + width > room {
      parts.push(Part { start, end: at, used })
      (start, used) = (at, 0)
    }

    used += width
  }

  if used > 0 { parts.push(Part { start, end: widths.size, used }) }
  parts
}

// Nobody is charged too much: no other way to send the message has fewer parts.
pub proof fn no_split_is_shorter(parts: [Part], other: [Part], widths: [Width], room: Int) {
  require is_packed(parts, widths, room) and is_sendable(other, widths, room)
  claim parts.size <= other.size

  if 0 < other.size < parts.size { stays_ahead(parts, other, widths, room, other.size - 1) }
}

proof fn stays_ahead(parts: [Part], other: [Part], widths: [Width], room: Int, at: Int) {
  require is_packed(parts, widths, room) and is_sendable(other, widths, room)
  require 0 <= at < parts.size and at < other.size
  claim other[at].end <= parts[at].end
  decreases at

  if at > 0 { stays_ahead(parts, other, widths, room, at - 1) }
}
