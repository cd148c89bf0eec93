// Keeps the plan up to date with the drawers and the list.
import worker
import ../inventory/store
import ../planner/plan { Plan }

// This outlasts the screen, so that a hard list isn't planned again at each visit.
var worked_out: Plan? = none

// Most lists are planned at once. A hard one goes to a worker, so that the page doesn't hang, and
// `current` is none until that's done. It's never a plan for other drawers or another list.
pub helper planning() {
  live wants = store.repair_list.wants()
  live quick = plan.quick(@wants, store.owned)

  pub live current: Plan? = if @worked_out is some(it) and it.is_for(@wants, store.owned) {
    it
  } else {
    @quick
  }

  task work_out {
    run while @current is none
    restart on @wants, store.owned

    (asked, cabinet) = (copy @wants, copy store.owned)
    @worked_out =
      await worker.run(() => plan.thorough(asked, cabinet)) else plan.thorough(asked, cabinet)
  }
}
