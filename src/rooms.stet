// What each room costs.
import json { Json }
import ./measure { Cost, Money }
import ./product { Name }
import ./takeoff { PricedLine, is_same_room }

// `room` is none for the lines that have no room.
pub data Room { room: Name?, cost: Cost }
pub Room is Json { writes_null = true }

pub spec fn cents_of(lines: [PricedLine]) -> Int { lines.sum(priced => priced.cost.units) }

spec fn lines_in(room: Name?, lines: [PricedLine]) -> [PricedLine] {
  lines.filter(priced => is_same_room(priced.line.value.room, room))
}

// Each room as it's first spelled, in order of first appearance.
spec fn names(lines: [PricedLine]) -> [Name?] {
  last = lines.last() else return []
  earlier = lines[..lines.size - 1]
  if earlier.any(priced => is_same_room(priced.line.value.room, last.line.value.room)) {
    names(earlier)
  } else {
    names(earlier) + [last.line.value.room]
  }
}

// Every room is listed once, and costs what its lines do.
pub spec fn are_rooms_of(rooms: [Room], lines: [PricedLine]) -> Bool {
  rooms.map(each => each.room) == names(lines)
    and every each in rooms { each.cost.units == cents_of(lines_in(each.room, lines)) }
}

pub fn add_up(lines: [PricedLine]) -> List<Room> {
  claim are_rooms_of(result, lines)
  claim result.sum(each => each.cost.units) == cents_of(lines)

  lines.group_by(priced => priced.line.value.room_key()).values().map(group => Room {
    room: group[0].line.value.room,
    cost: Money.units(group.sum(priced => priced.cost.units)),
  })
}
