import ../inventory/sample
import ./draft { recapping, wanting }

// A line for each place.
fn wants_for(places: [Request]) -> List<Want> {
  List.filled_by(places.size, line => Want { line, request: places[line], count: 1 })
}

fn labels_in(plan: Plan) -> List<Text> {
  plan.shares.map(share => {
    picks_of([share]).filter_map(pick => plan.cabinet.drawers.get(pick.id)?.label).join(" ")
  })
}

test "lines that ask for the same thing are served in their order" {
  [request] = wanting(:capacitor, "100u", "20")[..] else panic("it's one place")
  wants = [1, 0, 2, 1].map(count => Want { line: count, request, count })
  plan = thorough(wants, sample.stocked)
  expect labels_in(plan) == ["H5", "", "H5", ""]
  expect plan.shares.map(share => share.empty()) == [0, 0, 1, 1]
}

test "the quick plan is the thorough one" {
  wants = wants_for(each(recapping(), wanting(:resistor, "10k", "1", 40), []))
  expect quick(wants, sample.stocked) == thorough(wants, sample.stocked)
}
