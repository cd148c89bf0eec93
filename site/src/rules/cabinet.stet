// The parts that someone owns.
import json { Json }
import ./part { Part }

pub type Count = Int where 0 <= it <= 1_000_000

// A drawer with dividers is several of these, which share a label.
pub data Drawer { label: Text, part: Part, count: Count }

// One part out of one drawer.
pub data Pick { id: Int, part: Part }

// A drawer as it was when someone began to edit it. An id alone won't do, since an import or an
// undo can give it to another drawer.
pub data Opened { id: Int, drawer: Drawer }

pub type Cabinet { pub readonly drawers: Map<Int, Drawer> = Map(), next_id: Int = 1 }
  claim every id, _ in @drawers { id < @next_id }

pub Drawer is Json
pub Pick is Json
pub Cabinet is Json

pub fn Cabinet.of(drawers: [Drawer]) -> Cabinet {
  claim result.drawers.values() == drawers

  var cabinet = Cabinet {}
  for drawer in drawers { cabinet.add(drawer) }
  cabinet
}

pub fn Cabinet.add(edit self, take drawer: Drawer) {
  claim @drawers.size == old @drawers.size + 1
  claim @drawers.values() == (old @drawers).values() + [old drawer]
  claim every id, other in old @drawers { @drawers.get(id) == other }

  @drawers[@next_id] = drawer
  @next_id += 1
}

// Returns false if the drawer has changed meanwhile, as from another tab. If it has been removed,
// it's added again.
pub fn Cabinet.replace(edit self, opened: Opened, take drawer: Drawer) -> Bool {
  // Nothing is overwritten but the very drawer that the person saw.
  claim every id, kept in old @drawers {
    @drawers.get(id) == kept or (id == opened.id and kept == opened.drawer)
  }

  claim if not (old @drawers).has(opened.id) {
    result and @drawers.values() == (old @drawers).values() + [old drawer]
  } else if (old @drawers).get(opened.id) == opened.drawer {
    result and @drawers.get(opened.id) == old drawer and @drawers.size == old @drawers.size
  } else {
    not result and identical(self, old self)
  }

  if @drawers.get(opened.id) is some(now) and now != opened.drawer { return false }
  if @drawers.has(opened.id) { @drawers[opened.id] = drawer } else { @add(drawer) }
  true
}

pub fn Cabinet.remove(edit self, id: Int) {
  claim every other: Int {
    @drawers.get(other) == if other == id { none } else { (old @drawers).get(other) }
  }

  @drawers.retain((other, _) => other != id)
}

// The label of each pick's drawer.
pub fn Cabinet.labels(self, picks: [Pick]) -> List<Text> {
  claim result.size == picks.size
  claim every at, pick in picks {
    if @drawers.get(pick.id) is some(drawer) { result[at] == drawer.label }
  }

  picks.map(pick => @drawers.get(pick.id)?.label else "")
}

// How many of the picks come from one drawer.
pub fn uses(picks: [Pick], id: Int) -> Int { picks.count(pick => pick.id == id) }

// Each pick's drawer holds that very part, and has enough for all the picks from it.
pub spec fn owns(cabinet: Cabinet, picks: [Pick]) -> Bool {
  every pick in picks {
    cabinet.drawers.get(pick.id) is some(drawer)
      and drawer.part == pick.part
      and picks.count(other => other.id == pick.id) <= drawer.count
  }
}

pub fn Cabinet.has(self, picks: [Pick]) -> Bool {
  claim result == owns(self, picks)

  picks.all(pick => {
    drawer = @drawers.get(pick.id) else return false
    drawer.part == pick.part and uses(picks, pick.id) <= drawer.count
  })
}

// Takes all of the parts out of their drawers. If any is missing, it takes none and returns false.
pub fn Cabinet.take_out(edit self, picks: [Pick]) -> Bool {
  claim result == owns(old self, picks)
  claim if not result { identical(self, old self) }
  claim @drawers.size == old @drawers.size
  claim if result {
    every id, before in old @drawers {
      @drawers.get(id) is some(after)
        and after.count == before.count - picks.count(pick => pick.id == id)
        and after.part == before.part
        and after.label == before.label
    }
  }

  if not @has(picks) { return false }
  for id, edit drawer in @drawers { drawer.count -= uses(picks, id) }
  true
}
