// What each room costs.
import json { Json }
import ./groups
import ./measure { Cost, Money }
import ./names { Name }
import ./takeoff { PricedLine }

// `room` is none for the lines that have no room.
pub data Room { room: Name?, cost: Cost }
pub Room is Json { writes_null = true }

pub spec fn cents_of(lines: [PricedLine]) -> Int { lines.sum(priced => priced.cost.units) }

spec fn room_keys(lines: [PricedLine]) -> [Text?] {
  groups.distinct(lines.map(priced => priced.line.value.room_key()))
}

spec fn lines_in(key: Text?, lines: [PricedLine]) -> [PricedLine] {
  lines.filter(priced => priced.line.value.room_key() == key)
}

// The room is spelled as on the first of its lines, and costs what they do.
spec fn Room.is_of(self, lines: [PricedLine]) -> Bool {
  lines.size >= 1 and @room == lines[0].line.value.room and @cost.units == cents_of(lines)
}

// Every room is listed once, in order of first appearance.
pub spec fn are_rooms_of(rooms: [Room], lines: [PricedLine]) -> Bool {
  keys = room_keys(lines)
  rooms.size == keys.size
    and every at in 0..keys.size { rooms[at].is_of(lines_in(keys[at], lines)) }
}

pub fn add_up(lines: [PricedLine]) -> List<Room> {
  claim are_rooms_of(result, lines)
  claim result.sum(each => each.cost.units) == cents_of(lines)

  rooms =
    groups.in_order(lines, priced => priced.line.value.room_key()).map(group => room_of(group))
  prove are_rooms_of(rooms, lines)
  proof groups.totals_add_up(
    lines,
    priced => priced.line.value.room_key(),
    priced => priced.cost.units,
    room_keys(lines),
    rooms.map(each => each.cost.units),
  )
  prove every priced in lines { room_keys(lines).has(priced.line.value.room_key()) }
  rooms
}

fn room_of(lines: [PricedLine]) -> Room {
  claim result.is_of(lines)

  Room { room: lines[0].line.value.room, cost: Money.units(lines.sum(priced => priced.cost.units)) }
}
