import ./cabinet { Drawer }
import ./examples { amount, capacitor, resistor }

const drawers = Cabinet.of([
  Drawer { label: "A1", part: resistor("100R"), count: 2 },
  Drawer { label: "A2", part: capacitor("100p", 500), count: 2 },
])

// Two of the resistors side by side pass this with nothing to spare.
const tight = Request {
  kind: :resistor,
  amount: 50_000,
  error: Allowance.even(500),
  voltage: 4873,
  space: Space { length: 2500, width: 2000, height: 600 },
  max_parts: 2,
}

fn passes(request: Request, shape: Shape = :parallel_2, id: Int = 1) -> Bool {
  part = drawers.drawers.get(id)?.part else panic("the drawer is there")
  picks = List.filled(shape.count, Pick { id, part })
  judge(Arrangement { shape, picks }, request, drawers) is not none
}

test "an arrangement passes right at every limit, and fails just past any one" {
  expect passes(tight)
  expect not passes(Request { ..tight, error: Allowance.even(499) })
  expect not passes(Request { ..tight, error: Allowance { below: 499, above: 90_000 } })
  expect not passes(Request { ..tight, error: Allowance { below: 9999, above: 499 } })
  expect not passes(Request { ..tight, voltage: 4874 })
  expect not passes(Request { ..tight, space: Space { ..tight.space, length: 2499 } })
  expect not passes(Request { ..tight, space: Space { ..tight.space, height: 599 } })
  expect not passes(Request { ..tight, max_parts: 1 })
}

test "each limit that's broken is named, and no other" {
  picks = List.filled(2, Pick { id: 1, part: resistor("100R") })
  pair = Arrangement { shape: :parallel_2, picks }
  (request, broken): (Request, List<Limit>) = each(
    (tight, []),
    (Request { ..tight, error: Allowance { below: 499, above: 90_000 } }, [:error]),
    (Request { ..tight, error: Allowance { below: 9999, above: 499 } }, [:error]),
    (Request { ..tight, voltage: 4874 }, [:voltage]),
    (Request { ..tight, max_parts: 1 }, [:parts]),
    (Request { ..tight, space: Space { height: 599 } }, [:space]),
    (Request { ..tight, space: Space { length: 2499, width: 2000 } }, [:space]),
  )
  expect broken_limits(pair, request) == broken
}

test "a third part isn't used when there are only two" {
  loose = Request {
    kind: :resistor,
    amount: amount("250R"),
    error: Allowance.even(5000),
    voltage: 0,
  }

  expect passes(loose, shape: :series_2) and not passes(loose, shape: :series_3)
}

test "a capacitor doesn't stand in for a resistor" {
  request = Request { kind: :capacitor, amount: 100_000, error: Allowance.even(500), voltage: 0 }
  expect passes(request, shape: :single, id: 2)
  expect not passes(Request { ..request, kind: :resistor }, shape: :single, id: 2)
}
