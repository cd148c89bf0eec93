type Few = Int where 0 <= it <= 3
type Room = Int where 0 <= it <= 7
data Sketch { worth: Room, amounts: [Few; 4] }

// The last row is used by every item, so that none can be packed without end.
fn item_for(tag: Int, sketch: Sketch) -> Item {
  uses = List.filled_by(4, row => Use { row, amount: sketch.amounts[row] })
  Item { tag, worth: sketch.worth, uses: uses + [Use { row: 4, amount: 1 }] }
}

// Tries every number of each item.
fn most_worth(sketches: [Sketch], room: [Int]) -> Int {
  if room.any(left => left < 0) { return -1000 }
  first = sketches.first() else return 0
  left = List.filled_by(5, row => room[row] - (first.amounts.get(row) else 1))
  max(most_worth(sketches[1..], room), first.worth + most_worth(sketches, left))
}

test "it reaches just the worth that trying everything does" (
  sketches: [Sketch; 7],
  rooms: [Room; 4],
) {
  items = List.filled_by(sketches.size, tag => item_for(tag, sketches[tag]))
  room = rooms.map(it => Int(it) + 2) + [6]
  most = most_worth(sketches, room)
  var effort = Effort { left: 100_000_000 }
  for rounds in [0, cutting_rounds] {
    expect branch(items, room, most + 1, rounds, edit effort) is none
    tags = branch(items, room, most, rounds, edit effort) else panic("there's such a packing")
    expect tags.sum(tag => Int(sketches[tag].worth)) == most and tags.size <= 6
    for row in 0..4 {
      expect tags.sum(tag => Int(sketches[tag].amounts[row])) <= room[row]
    }
  }
}

fn pairs_of(rows: Int) -> List<Item> {
  List.filled_by(rows, row => Item { tag: row, worth: 1, uses: [Use { row, amount: 2 }] })
}

test "it sees at once that odd parts make no pairs, though halves would" {
  var effort = Effort { left: 1_000_000 }
  expect pack(pairs_of(20), List.filled(20, 3), 21, edit effort) is none
  expect pack(pairs_of(20), List.filled(20, 3), 20, edit effort)?.size == 20
}

test "it stops when its effort runs out" {
  var effort = Effort { left: 100 }
  expect pack(pairs_of(20), List.filled(20, 3), 20, edit effort) fails Exhausted {}
}
