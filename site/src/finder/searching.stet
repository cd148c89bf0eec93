// Keeps the search's outcome up to date with the request and the drawers.
import worker
import ../inventory/store
import ../rules/judge { Request }
import ./outcome { Outcome }

// Most searches are done at once. A long one goes to a worker, so that the page doesn't hang, and
// `current` is none until that's done. It's never for another request or other drawers.
pub helper searching(request: Request?) {
  var worked_out: Outcome? = none
  live quick = if request is some(asked) { outcome.quick(asked, store.owned) } else { none }

  pub live current: Outcome? = if request is some(asked)
      and @worked_out is some(it)
      and it.is_for(asked, store.owned) {
    it
  } else {
    @quick
  }

  task work_out {
    run while request is not none and @current is none
    restart on request, store.owned

    asked = copy request else return
    cabinet = copy store.owned
    @worked_out =
      await worker.run(() => outcome.thorough(asked, cabinet)) else outcome.thorough(asked, cabinet)
  }
}
