// The person's drawers and repair list, which are kept in their browser. Every change can be
// undone.
import json { Json }
import storage
import extra/undo
import widgets/toasts
import ../planner/plan { Plan }
import ../rules/cabinet { Cabinet, Drawer, Opened, Pick, uses }
import ../rules/judge { Limits, Request }
import ../rules/repair { Line, Refusal, Repair }
import ./sample

// `is_sample` stays true until the person says that the drawers are their own. The list is saved
// in one value with the drawers, so that a change to both is kept or undone as a whole.
pub data Saved { cabinet: Cabinet, is_sample: Bool = false, repair: Repair = Repair() }

pub Saved is Json

live saved = storage.slot(
  "drawers",
  Saved { cabinet: sample.stocked, is_sample: true },
  on.outside_change: forget_steps(),
)

var history = undo.History<Saved>.new(max_steps: 100)

pub live owned = @saved.value.cabinet
pub live repair_list = @saved.value.repair
pub live is_sample = @saved.value.is_sample
pub live is_unreadable = @saved.is_unreadable
pub live can_undo = @history.can_undo()

pub action take_out(picks: List<Pick>) {
  skip if running

  before = copy @saved.value
  if @saved.change(it => it.cabinet.take_out(picks)) {
    finish_step(before, "Took {taken_text(picks)}.")
  } else {
    toasts.show("Those parts aren't in your drawers any more.", kind: :warning)
  }

  // The second half of a double click would take them again.
  await sleep(500ms)
}

fn taken_text(picks: [Pick]) -> Text {
  var counts = List<Text>()
  for id in Set.of(picks.map(pick => pick.id)) {
    counts.push("{uses(picks, id)} from {@owned.drawers.get(id)?.label else ""}")
  }

  counts.join(", ")
}

// Changes a drawer, or adds one if none was opened. Returns false if it has changed since then.
pub fn put(opened: Opened?, drawer: Drawer) -> Bool {
  before = copy @saved.value
  is_saved = @saved.change(it => {
    if opened is some(known) { return it.cabinet.replace(known, drawer) }
    it.cabinet.add(drawer)
    true
  })

  if is_saved { finish_step(before, "Saved drawer {drawer.label}.") }
  is_saved
}

pub fn remove(id: Int) {
  before = copy @saved.value
  label = before.cabinet.drawers.get(id)?.label else return
  message = "Removed drawer {label}."
  @saved.change(it => it.cabinet.remove(id))
  finish_step(before, message)
}

pub fn replace_all(drawers: [Drawer], message: Str) {
  before = copy @saved.value
  @saved.change(it => it = Saved { ..it, cabinet: Cabinet.of(drawers), is_sample: false })
  finish_step(before, message)
}

pub fn remove_sample() {
  before = copy @saved.value
  @saved.change(it => it = Saved {
    ..it,
    cabinet: sample.without_sample(it.cabinet),
    is_sample: false,
  })

  finish_step(before, "Removed the sample drawers.")
}

pub fn adopt_sample() {
  before = copy @saved.value
  @saved.change(it => it.is_sample = false)
  finish_step(before, "These are your drawers now.")
}

pub fn add_line(name: Str, request: Request, places: Int) fails Refusal {
  before = copy @saved.value
  @saved.change(it => it.repair.add(name, request, places))
  finish_step(before, "Added {places.with_noun("place")} to the repair list.")
}

pub fn change_line(seen: Line, name: Str, places: Int, limits: Limits) fails Refusal {
  // Otherwise Undo would also take back another tab's change that this one hasn't yet heard of.
  @saved.read_again()
  before = copy @saved.value
  @saved.change(it => it.repair.change(seen, name, places, limits))
  finish_step(before, "Saved the line.")
}

pub fn take_all(shown: Plan) {
  before = copy @saved.value
  if @saved.change(it => shown.take_all(edit it.cabinet, edit it.repair)) {
    finish_step(before, "Took {shown.picks().size.with_noun("part")} for the repair.")
  } else {
    toasts.show(
      "Nothing was taken, since your drawers or the list have just changed.",
      kind: :warning,
    )
  }
}

pub fn remove_line(id: Int) {
  before = copy @saved.value
  @saved.change(it => it.repair.remove(id))
  finish_step(before, "Removed the line.")
}

pub fn clear_list() {
  before = copy @saved.value
  @saved.change(it => it.repair.clear())
  finish_step(before, "Cleared the repair list.")
}

pub fn undo_last() {
  offer_undo.stop()
  var earlier = copy @saved.value
  if @history.undo(edit earlier) { @saved.set(earlier) }
}

fn finish_step(take before: Saved, message: Str) {
  if before == @saved.value { return }
  @history.record(before)
  offer_undo(message)
}

// Only the newest notice stays, since Undo takes back the newest step.
action offer_undo(message: Text) {
  restart if running

  if await toasts.show_with_button(message, "Undo") { undo_last() }
}

// Once another tab has changed the drawers, an undo here would erase its work.
fn forget_steps() {
  offer_undo.stop()
  @history.clear()
}
