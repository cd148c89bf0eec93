import ../rules/effort { unbounded }
import ../rules/model
import ../rules/sketches { Sketch, drawer_for, request_for }
import ../rules/units { Kind }

// Raises the smaller side a point at a time, or both if they're level, until it reaches `level`.
fn stepped(error: Allowance, level: Int) -> Allowance {
  var below: Int = error.below, above: Int = error.above
  while min(below, above) < level {
    (below, above) = (below + Int(below <= above), above + Int(above <= below))
  }

  Allowance { below, above }
}

test "the advice is what trying everything gives" (kind: Kind, owned: [Sketch; 3], wanted: Sketch) {
  request = request_for(kind, wanted)
  cabinet = Cabinet.of(owned.map(it => drawer_for(kind, it)))
  all = model.every_arrangement(cabinet)
  if all.any(it => model.passes(it, request, cabinet)) { return }

  var expected = List<Obstacle>()
  at_most = Request { ..request, error: stepped(request.error, 5000) }
  near = all.filter(it => model.passes(it, at_most, cabinet))
  if not near.is_empty() {
    least = Int(5000).partition_point(level => {
      not near.any(
        it => model.passes(it, Request { ..request, error: stepped(request.error, level) }, cabinet)
      )
    })

    expected.push(:error(stepped(request.error, least)))
  }

  for (obstacle, easier) in [
    (Obstacle.parts, Request { ..request, max_parts: 3 }),
    (Obstacle.space, Request { ..request, space: Space {} }),
    (Obstacle.voltage, Request { ..request, voltage: 0 }),
  ] {
    if all.any(it => model.passes(it, easier, cabinet)) { expected.push(obstacle) }
  }

  expect unbounded(effort => obstacles(request, cabinet, edit effort)) == expected
}
