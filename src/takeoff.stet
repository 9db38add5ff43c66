// A takeoff, which says how much of each material a job has.
import error
import format { Flat }
import json { Json }
import sql { Row }
import ./groups
import ./measure { Cost, Quantity, Unit }
import ./names { Name }
import ./wants { Sum }
import ./waste { Waste }

pub data Line { room: Name? = none, material: Name, unit: Unit, quantity: Quantity, waste: Waste }
pub Line is Json
pub Line is Row

pub type Takeoff = List<Line> where it.size <= 1_000, "can't have over 1,000 lines"

// A line, and its share of its entry's cost.
pub data PricedLine { line: Flat<Line>, cost: Cost }
pub PricedLine is Json

// ## Entries and rooms

pub type EntryKey = (Text, Unit)

// Lines are bought together if this is the same.
pub fn Line.entry_key(self) -> EntryKey {
  claim result.0 == names.wording(@material) and result.1 == @unit

  (names.key(@material), @unit)
}

// Rooms match as materials do, and having no room counts as one more.
pub fn Line.room_key(self) -> Text? {
  claim if @room is some(room) { result == names.wording(room) } else { result is none }

  names.key(try @room)
}

// Each material and unit once, in the order of their first lines.
pub spec fn entry_keys(lines: [Line]) -> [EntryKey] {
  groups.distinct(lines.map(line => line.entry_key()))
}

pub spec fn lines_of_entry(key: EntryKey, lines: [Line]) -> [Line] {
  lines.filter(line => line.entry_key() == key)
}

pub fn group_by_entry(lines: [Line]) -> List<List<Line>> {
  spec keys = entry_keys(lines)
  claim result.size == keys.size
  claim every at in 0..keys.size {
    result[at] == lines_of_entry(keys[at], lines) and result[at].size >= 1
  }

  groups.in_order(lines, line => line.entry_key())
}

// ## Checking a takeoff

spec fn Line.repeats(self, earlier: Line) -> Bool {
  @entry_key() == earlier.entry_key() and @room_key() == earlier.room_key()
}

// No line has an earlier one's room, material and unit, or takes its entry over the limit.
pub spec fn is_valid(takeoff: [Line]) -> Bool {
  every at in 0..takeoff.size {
    wants.is_small_enough_to_save(lines_of_entry(takeoff[at].entry_key(), takeoff[..at + 1]))
      and every earlier in 0..at { not takeoff[at].repeats(takeoff[earlier]) }
  }
}

// Fails with a 400 that names the first line that's repeated or makes a sum too large.
pub fn validate(takeoff: [Line]) {
  claim succeeds == is_valid(takeoff)

  var seen = Set<(Text?, EntryKey)>(), sums = Map<EntryKey, Sum>()
  for at, line in takeoff {
    invariant is_valid(takeoff[..at])
    invariant every place: (Text?, EntryKey) {
      seen.has(place)
        == takeoff[..at].any(earlier => (earlier.room_key(), earlier.entry_key()) == place)
    }

    invariant every other: EntryKey {
      if sums.get(other) is some(so_far) {
        so_far.is_of(lines_of_entry(other, takeoff[..at]))
      } else {
        lines_of_entry(other, takeoff[..at]) == []
      }
    }

    key = line.entry_key()
    if not seen.add((line.room_key(), key)) {
      fail about_line(
        at,
        error.bad_request(
          "an earlier line has this room, material and unit",
          code: "repeated_material",
        ),
      )
    }

    edit sum = sums.get_or_insert(key, Sum.zero())
    prove sum.is_of(lines_of_entry(key, takeoff[..at]))
    prove lines_of_entry(key, takeoff[..at + 1]) == lines_of_entry(key, takeoff[..at]) + [line]
    sum = sum.plus(line)
    prove sum.is_of(lines_of_entry(key, takeoff[..at + 1]))
    if sum.is_too_large_to_save() {
      fail about_line(
        at,
        error.bad_request("with waste, this material adds up to too much", code: "too_large"),
      )
    }
  }
}

pub fn about_line(at: Int, take failure: error.Error) -> error.Error {
  error.with_field(failure, "takeoff[{at}]")
}
