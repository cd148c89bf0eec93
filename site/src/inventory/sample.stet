// The drawers that the page starts with, so that there's something to search.
import ../rules/cabinet { Cabinet, Drawer }
import ./sheet

const sample_csv: [u8] = embed "sample.csv"

pub const stocked =
  Cabinet.of(sheet.read(sample_csv.utf8_lossy()).drawers() catch _ { panic("the sample reads") })

// What's left of a cabinet that began as the sample, once the sample's drawers are gone.
pub fn without_sample(cabinet: Cabinet) -> Cabinet {
  // Whatever the person put there stays. Taking parts to try the page doesn't make a drawer hers.
  claim every id, drawer in cabinet.drawers {
    is_untouched = stocked.drawers.get(id) is some(first)
      and (drawer.label, drawer.part) == (first.label, first.part)
      and drawer.count <= first.count
    result.drawers.get(id) == if is_untouched { none } else { some(drawer) }
  }

  claim every id, _ in result.drawers { cabinet.drawers.has(id) }

  var left = copy cabinet
  for id, drawer in cabinet.drawers {
    invariant every other, kept in cabinet.drawers {
      is_gone = not _rest.has(other) and is_from_sample(other, kept)
      left.drawers.get(other) == if is_gone { none } else { some(kept) }
    }

    if is_from_sample(id, drawer) { left.remove(id) }
  }

  left
}

fn is_from_sample(id: Int, drawer: Drawer) -> Bool {
  first = stocked.drawers.get(id) else return false
  Drawer { ..drawer, count: max(drawer.count, first.count) } == first
}
