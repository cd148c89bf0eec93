// The search and the planner count their work in steps and not in seconds, so that the same drawers
// and list give the same plan on any machine. A step is about one multiplication and its sum.

// On a desktop these take about 50 ms, which is too short for anyone to notice the wait.
pub const quick_steps = 15_000_000

pub data Exhausted {}

// Work that may take long is handed an Effort, and fails as soon as it has spent more than that.
// `left` is none if there's no bound. A huge number would do, but is slow to count in a browser.
pub data Effort { left: Int? }

pub fn Effort.spend(edit self, steps: Int) fails Exhausted {
  left = @left else return
  if steps > left { fail Exhausted {} }
  @left = left - steps
}

// Does the work, however many steps it takes.
pub fn unbounded<R>(work: fn(edit Effort) -> R fails Exhausted) -> R {
  var effort = Effort { left: none }
  work(edit effort) catch _ { panic("an unbounded effort never runs out") }
}
