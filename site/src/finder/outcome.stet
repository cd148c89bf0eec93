// All that the search screen shows for one request. Only this file can make an Outcome.
import ../rules/cabinet { Cabinet }
import ../rules/effort { Effort, Exhausted, quick_steps, unbounded }
import ../rules/judge { Match, Request, is_sound }
import ../rules/search { search_within }
import ./advice { Obstacle }

// How many matches of each size there can be.
const matches_per_size = 10

// `request` and `cabinet` are what it was found for. It has `obstacles` only if nothing passes.
pub type Outcome {
  pub readonly request: Request,
  cabinet: Cabinet,
  pub readonly matches: List<Match>,
  pub readonly obstacles: List<Obstacle>,
}
  claim every found in @matches { is_sound(found, @request, @cabinet) }

pub fn Outcome.is_for(self, request: Request, cabinet: Cabinet) -> Bool {
  @request == request and @cabinet == cabinet
}

// The outcome, if it can be found too quickly for anyone to notice the wait.
pub fn quick(request: Request, cabinet: Cabinet) -> Outcome? {
  claim if result is some(outcome) { outcome.is_for(request, cabinet) }

  var effort = Effort { left: quick_steps }
  find(request, cabinet, edit effort) catch _ { return none }
}

// The same outcome, however long it takes.
pub fn thorough(request: Request, cabinet: Cabinet) -> Outcome {
  claim result.is_for(request, cabinet)

  unbounded(effort => find(request, cabinet, edit effort))
}

fn find(request: Request, cabinet: Cabinet, edit effort: Effort) -> Outcome fails Exhausted {
  matches = search_within(request, cabinet, matches_per_size, edit effort)
  obstacles = if matches.is_empty() { advice.obstacles(request, cabinet, edit effort) } else { [] }
  Outcome { request, cabinet, matches, obstacles }
}
