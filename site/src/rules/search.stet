// Searches the drawers for single parts, then pairs, then triples.
import ./cabinet { Cabinet }
import ./effort { Effort, Exhausted }
import ./hunt
import ./judge { Match, Request, is_sound, judge }

// The best `per_size` matches of one part, then of two, then of three. An arrangement is left out
// if it would still pass with a part taken away.
pub fn search_within(
  request: Request,
  cabinet: Cabinet,
  per_size: Size,
  edit effort: Effort,
) -> List<Match> fails Exhausted {
  claim if succeeds {
    every found in result { is_sound(found, request, cabinet) }
  }

  proposed = hunt.propose(request, cabinet, per_size, edit effort)
  proposed.filter_map(arrangement => judge(arrangement, request, cabinet))
}
