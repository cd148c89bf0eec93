import ./examples { resistor }

fn two_drawers() -> Cabinet {
  Cabinet.of([
    Drawer { label: "A1", part: resistor("1k"), count: 2 },
    Drawer { label: "A2", part: resistor("2k2"), count: 5 },
  ])
}

fn counts(cabinet: Cabinet) -> List<Int> { cabinet.drawers.values().map(it => Int(it.count)) }

test "parts are taken all together or not at all" {
  var cabinet = two_drawers()
  one_k = Pick { id: 1, part: resistor("1k") }
  picks = [one_k, Pick { id: 2, part: resistor("2k2") }, one_k]
  expect cabinet.take_out(picks) and counts(cabinet) == [0, 4]
  expect not cabinet.take_out(picks) and counts(cabinet) == [0, 4]
}

test "nothing is taken from a drawer that holds something else now, or has gone" {
  var cabinet = two_drawers()
  expect not cabinet.take_out([Pick { id: 1, part: resistor("2k2") }])
  cabinet.remove(1)
  expect not cabinet.take_out([Pick { id: 1, part: resistor("1k") }])
  expect counts(cabinet) == [5]
}

test "an edit to a drawer that has gone isn't lost" {
  var cabinet = two_drawers()
  opened = cabinet.drawers.map((id, drawer) => Opened { id, drawer })
  cabinet.remove(1)
  expect cabinet.replace(opened[0], Drawer { label: "A1", part: resistor("1k"), count: 9 })
  expect cabinet.replace(opened[1], Drawer { label: "A2", part: resistor("2k2"), count: 7 })
  expect counts(cabinet) == [7, 9]
}

test "a cabinet reads back as it was saved" (drawers: List<Drawer>) {
  cabinet = Cabinet.of(drawers)
  expect json.try_decode<Cabinet>(json.encode(cabinet)) == cabinet
}

// The proofs rely on this, and the next drawer to be added would overwrite one.
test "a saved cabinet whose next id is in use is refused" {
  saved = json.encode(two_drawers())
  expect json.try_decode<Cabinet>(saved.replace(`"next_id":3`, `"next_id":9`)) is not none
  expect json.try_decode<Cabinet>(saved.replace(`"next_id":3`, `"next_id":2`)) is none
}
