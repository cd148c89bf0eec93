import ../rules/model { exact }
import ../rules/sketches { Sketch, drawer_for, request_for }
import ../rules/units { Kind }

test "the advice is what trying everything gives" (kind: Kind, owned: [Sketch; 3], wanted: Sketch) {
  request = request_for(kind, wanted)
  cabinet = Cabinet.of(owned.map(it => drawer_for(kind, it)))
  all = model.every_arrangement(cabinet)
  if all.any(it => model.passes(it, request, cabinet)) { return }

  var expected = List<Obstacle>()
  errors = all
    .filter(it => model.passes(it, Request { ..request, error: 5000 }, cabinet))
    .map(it => model.worst_error(it, request).times(exact(10_000)).rounded(:ceiling))
  if errors.min() is some(least) { expected.push(:error(least)) }

  for (obstacle, easier) in [
    (Obstacle.parts, Request { ..request, max_parts: 3 }),
    (Obstacle.space, Request { ..request, space: Space {} }),
    (Obstacle.voltage, Request { ..request, voltage: 0 }),
  ] {
    if all.any(it => model.passes(it, easier, cabinet)) { expected.push(obstacle) }
  }

  expect obstacles(request, cabinet) == expected
}
