// The person's drawers and repair list, which are kept in their browser. Every change can be
// undone.
import json { Json }
import storage
import extra/undo
import widgets/toasts
import ../planner/plan { Plan }
import ../rules/cabinet { Cabinet, Drawer, Opened, Pick, uses }
import ../rules/judge { Limits, Request }
import ../rules/repair { Line, Refusal, Repair }
import ./sample

// `is_sample` stays true until the person says that the drawers are their own. The list is saved
// in one value with the drawers, so that a change to both is kept or undone as a whole.
pub data Saved { cabinet: Cabinet, is_sample: Bool = false, repair: Repair = Repair() }

pub Saved is Json

live saved = storage.slot(
  "drawers",
  Saved { cabinet: sample.stocked, is_sample: true },
  on.outside_change: forget_steps(),
)

var history = undo.History<Saved>.new(max_steps: 100)

// Whether another tab's change has put any of this one's steps out of Undo's reach.
pub var is_overtaken = false

pub live owned = @saved.value.cabinet
pub live repair_list = @saved.value.repair
pub live is_sample = @saved.value.is_sample
pub live is_unreadable = @saved.is_unreadable
pub live can_undo = @history.can_undo()

pub action take_out(picks: List<Pick>) {
  skip if running

  if not make_step("Took {taken_text(picks)}.", it => it.cabinet.take_out(picks)) {
    toasts.show("Those parts aren't in your drawers any more.", kind: :warning)
  }

  // The second half of a double click would take them again.
  await sleep(500ms)
}

fn taken_text(picks: [Pick]) -> Text {
  var counts = List<Text>()
  for id in Set.of(picks.map(pick => pick.id)) {
    counts.push("{uses(picks, id)} from {@owned.drawers.get(id)?.label else ""}")
  }

  counts.join(", ")
}

// Changes a drawer, or adds one if none was opened. Returns false if it has changed since then.
pub fn put(opened: Opened?, drawer: Drawer) -> Bool {
  make_step("Saved drawer {drawer.label}.", it => {
    if opened is some(known) { return it.cabinet.replace(known, drawer) }
    it.cabinet.add(drawer)
    true
  })
}

pub fn remove(id: Int) {
  label = @owned.drawers.get(id)?.label else return
  make_step("Removed drawer {label}.", it => it.cabinet.remove(id))
}

pub fn replace_all(drawers: [Drawer], message: Str) {
  make_step(message, it => it = Saved { ..it, cabinet: Cabinet.of(drawers), is_sample: false })
}

pub fn remove_sample() {
  make_step("Removed the sample drawers.", it => it = Saved {
    ..it,
    cabinet: sample.without_sample(it.cabinet),
    is_sample: false,
  })
}

pub fn adopt_sample() {
  make_step("These are your drawers now.", it => it.is_sample = false)
}

pub fn add_line(name: Str, request: Request, places: Int) fails Refusal {
  message = "Added {places.with_noun("place")} to the repair list."
  make_step(message, it => it.repair.add(name, request, places))
}

pub fn change_line(seen: Line, name: Str, places: Int, limits: Limits) fails Refusal {
  make_step("Saved the line.", it => it.repair.change(seen, name, places, limits))
}

pub fn take_all(shown: Plan) {
  message = "Took {shown.picks().size.with_noun("part")} for the repair."
  if not make_step(message, it => shown.take_all(edit it.cabinet, edit it.repair)) {
    toasts.show(
      "Nothing was taken, since your drawers or the list have just changed.",
      kind: :warning,
    )
  }
}

pub fn remove_line(id: Int) { make_step("Removed the line.", it => it.repair.remove(id)) }

pub fn clear_list() {
  make_step("Cleared the repair list.", it => it.repair.clear())
}

// Every change goes through this. Its step holds the very value that was changed, which may be
// newer than any that this tab had heard of.
fn make_step<R: Owned, E>(message: Str, make_change: pure fn(edit Saved) -> R fails E) -> R
    fails E {
  (before, answer) = @saved.change(it => {
    found = copy it
    (found, make_change(edit it))
  })

  if before != @saved.value {
    @history.record(before)
    offer_undo(message)
  }

  answer
}

pub fn undo_last() {
  offer_undo.stop()
  left = copy @saved.value
  var earlier = copy left
  if @history.undo(edit earlier) and @saved.change(it => take_back(edit it, left, earlier)) {
    return
  }

  toasts.show(
    "Nothing was undone, since another tab has made a change after yours.",
    kind: :warning,
  )
}

// Goes back from what this tab's step `left`, unless that's no longer the newest value.
fn take_back(edit newest: Saved, left: Saved, earlier: Saved) -> Bool {
  claim result == (old newest == left)
  claim newest == if result { earlier } else { old newest }

  if newest != left { return false }
  newest = earlier
  true
}

// Only the newest notice stays, since Undo takes back the newest step.
action offer_undo(message: Text) {
  restart if running

  if await toasts.show_with_button(message, "Undo") { undo_last() }
}

// Once another tab has changed the drawers, an undo here would erase its work.
fn forget_steps() {
  offer_undo.stop()
  if @history.can_undo() { @is_overtaken = true }
  @history.clear()
}
