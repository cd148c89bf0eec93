// Searches the drawers for single parts, then pairs, then triples.
import ./cabinet { Cabinet }
import ./hunt
import ./judge { Match, Request, is_sound, judge }

// The best `limit` matches of one part, then of two, then of three. An arrangement is left out if
// it would still pass with a part taken away.
pub fn search(request: Request, cabinet: Cabinet, limit: Size) -> List<Match> {
  claim every found in result { is_sound(found, request, cabinet) }

  hunt.propose(request, cabinet, limit)
    .filter_map(arrangement => judge(arrangement, request, cabinet))
}
