// Splits a message into the segments that are paid for.
import ./alphabet { Encoding, Width, needs_unicode, places }

// One segment. It has the characters from `start` up to `end`, which take `used` places.
pub data Part { start: Size, end: Size, used: Int }

pub data Split { encoding: Encoding, length: Int, parts: List<Part> }

// How many places each of the message's segments has.
pub fn Split.room(self) -> Int {
  if @parts.size > 1 { @encoding.part_room } else { @encoding.whole_room }
}

pub fn split(chars: [Char]) -> Split {
  claim (result.encoding == :unicode) == needs_unicode(chars)
  claim result.length == widths_of(chars).sum()
  claim is_packed(result.parts, widths_of(chars), room_for(chars))
  claim result.parts.size == needed(chars)

  // Nobody is charged too much: no other way to send the message has fewer parts.
  claim every other: List<Part> {
    if is_sendable(other, widths_of(chars), room_for(chars)) { result.parts.size <= other.size }
  } by {
    no_split_is_shorter(result.parts, other, widths_of(chars), room_for(chars))
  }

  encoding = alphabet.encoding_for(chars)
  sizes = chars.map(char => encoding.width(char))
  length = sizes.sum()
  room = if length <= encoding.whole_room { encoding.whole_room } else { encoding.part_room }
  Split { encoding, length, parts: pack(sizes, room) }
}

pub spec fn widths_of(chars: [Char]) -> [Width] {
  chars.map(char => places(char, needs_unicode(chars)))
}

spec fn room_for(chars: [Char]) -> Int {
  (whole, part) = if needs_unicode(chars) { (70, 67) } else { (160, 153) }
  if widths_of(chars).sum() <= whole { whole } else { part }
}

// How many segments a message takes. The claims about bills go by this, and not by `split`.
pub spec fn needed(chars: [Char]) -> Int {
  opaque

  claim result >= 0

  tally(widths_of(chars), room_for(chars)).parts
}

spec data Tally { parts: Int, left: Int }

// Each character goes in the last part if that has room left, and otherwise begins a new one.
spec fn tally(widths: [Width], room: Int) -> Tally {
  claim result.parts >= 0

  width = widths.last() else return Tally { parts: 0, left: 0 }
  before = tally(widths[..widths.size - 1], room)
  if width <= before.left { return Tally { ..before, left: before.left - width } }
  Tally { parts: before.parts + 1, left: room - width }
}

// The parts have every character once and in order, and none is empty or holds more than `room`.
spec fn is_sendable(parts: [Part], widths: [Width], room: Int) -> Bool {
  (if parts.is_empty() {
    widths.is_empty()
  } else {
    parts[0].start == 0 and parts[parts.size - 1].end == widths.size
  })
    and (every i in 1..parts.size { parts[i].start == parts[i - 1].end })
    and (every part in parts { fits(part, widths, room) })
}

spec fn fits(part: Part, widths: [Width], room: Int) -> Bool {
  part.start < part.end <= widths.size
    and part.used == widths[part.start..part.end].sum()
    and part.used <= room
}

// As well as that, a part ends only where the next character wouldn't fit.
spec fn is_packed(parts: [Part], widths: [Width], room: Int) -> Bool {
  is_sendable(parts, widths, room) and every part in parts {
    part.end == widths.size or part.used + widths[part.end] > room
  }
}

// A character of two places is never cut in half, so dividing the length would sometimes count a
// segment too few.
fn pack(widths: [Width], room: Int) -> List<Part> {
  require room >= 2
  claim is_packed(result, widths, room)
  claim result.size == tally(widths, room).parts

  var parts = List<Part>(), start = 0, used = 0
  for at, width in widths {
    invariant if at > 0 {
      tally(widths[..at], room) == Tally { parts: parts.size + 1, left: room - used }
    }

    if used + width > room {
      parts.push(Part { start, end: at, used })
      (start, used) = (at, 0)
    }

    used += width
  }

  if used > 0 { parts.push(Part { start, end: widths.size, used }) }
  parts
}

proof fn no_split_is_shorter(parts: [Part], other: [Part], widths: [Width], room: Int) {
  require is_packed(parts, widths, room) and is_sendable(other, widths, room)
  claim parts.size <= other.size

  if 0 < other.size < parts.size { stays_ahead(parts, other, widths, room, other.size - 1) }
}

proof fn stays_ahead(parts: [Part], other: [Part], widths: [Width], room: Int, at: Int) {
  require is_packed(parts, widths, room) and is_sendable(other, widths, room)
  require 0 <= at < parts.size and at < other.size
  claim other[at].end <= parts[at].end
  decreases at

  if at > 0 { stays_ahead(parts, other, widths, room, at - 1) }
}
