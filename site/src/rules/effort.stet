// The search and the planner count their work in steps and not in seconds, so that the same drawers
// and list give the same plan on any machine. A step is about one multiplication and its sum.

pub data Exhausted {}

pub data Effort { left: Int }

pub fn Effort.spend(edit self, steps: Int) fails Exhausted {
  @left -= steps
  if @left < 0 { fail Exhausted {} }
}
