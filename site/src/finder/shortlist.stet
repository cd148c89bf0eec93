// The arrangements that pass, grouped by how many parts they take.
import ../notation/quantities { amount_text, error_text, unbroken }
import ../rules/judge { Arrangement, Match, Request }
import ./advice { Obstacle }
import ./card { MatchCard }
import ./figures
import ./no_match { NoMatch }
import ./outcome { Outcome }

// How many of each size are shown at first.
const first_few = 3

table group_words(count: Int) -> (Str, Str) {
  1    => ("Single parts", "No single part passes.")
  2    => ("Pairs", "No pair passes.")
  else => ("Triples", "No triple passes.")
}

// `found` is none while the search is under way.
pub view Shortlist(
  found: Outcome?,
  request: Request,
  featured: Arrangement?,
  on.point: Arrangement,
  on.ease: Obstacle,
) {
  // This outlasts the groups, which go while the drawers are searched again after a part is taken.
  var shows_all = [false; 3]

  <header>
    <h2>"{unbroken(amount_text(request.kind, request.amount))} {error_text(request.error)}"</h2>
    <p id="allowed" class="muted">
      "Has to stay within {unbroken(figures.range_text(request.kind, request.allowed()))}"
    </p>
  </header>
  if found is none {
    <p class="searching" role="status"><span class="spinner"></span>"Searching your drawers…"</p>
  }

  Outcome { matches, obstacles, .. } = found else return

  if matches.is_empty() {
    <NoMatch request={request} obstacles={obstacles} on.ease={on.ease(value)}/>
  } else {
    for count in 1..=request.max_parts {
      group = matches.filter(it => it.arrangement.shape.count == count)

      // Once fewer parts will do, an empty group only means that more would be needless.
      if group.is_empty() and matches[0].arrangement.shape.count < count { continue }
      // allow(old-index): each size of group always has the same place.
      <Group
        count={count}
        shows_all={edit @shows_all[count - 1]}
        matches={group}
        request={request}
        featured={featured}
        on.point={on.point(value)}
      />
    }
  }
}

view Group(
  count: Int,
  edit shows_all: Bool,
  matches: List<Match>,
  request: Request,
  featured: Arrangement?,
  on.point: Arrangement,
) {
  (title, absence) = group_words(count)
  shown = if @shows_all { matches.size } else { min(matches.size, first_few) }

  <section aria-label={title}>
    if matches.is_empty() {
      <p class="absence">{absence}</p>
    } else {
      <p class="group-title">{title}</p>
    }
    for at, found in matches[..shown] key at {
      <MatchCard
        found={found}
        request={request}
        class.featured={found.arrangement == featured}
        on.pointerenter={on.point(found.arrangement)}
        on.focusin={on.point(found.arrangement)}
      />
    }
    if matches.size > first_few {
      <button
        type="button"
        class="ghost"
        aria-expanded={@shows_all}
        on.click={@shows_all = not @shows_all}
      >
        if @shows_all {
          "Show fewer {title.lower_ascii()}"
        } else {
          "Show more {title.lower_ascii()}"
        }
      </button>
    }
  </section>
}
