// The arrangements that pass, grouped by how many parts they take.
import ../notation/quantities { amount_text, error_text, unbroken }
import ../rules/judge { Arrangement, Match, Request }
import ./advice { Obstacle }
import ./card { MatchCard }
import ./figures
import ./no_match { NoMatch }

// How many of each size are shown at first, and how many there can be.
const first_few = 3
pub const longest = 10

table group_words(count: Int) -> (Str, Str) {
  1    => ("Single parts", "No single part passes.")
  2    => ("Pairs", "No pair passes.")
  else => ("Triples", "No triple passes.")
}

pub view Shortlist(
  matches: List<Match>,
  request: Request,
  featured: Arrangement?,
  on.point: Arrangement,
  on.ease: Obstacle,
) {
  <header>
    <h2>"{unbroken(amount_text(request.kind, request.amount))} {error_text(request.error)}"</h2>
    <p id="allowed" class="muted">
      "Has to stay within {unbroken(figures.range_text(request.kind, request.allowed()))}"
    </p>
  </header>
  if matches.is_empty() {
    <NoMatch request={request} on.ease={on.ease(value)}/>
  } else {
    for count in 1..=request.max_parts {
      group = matches.filter(found => found.arrangement.shape.count == count)

      // Once fewer parts will do, an empty group only means that more would be needless.
      if group.is_empty() and matches[0].arrangement.shape.count < count { continue }
      <Group
        key={request}
        count={count}
        matches={group}
        request={request}
        featured={featured}
        on.point={on.point(value)}
      />
    }
  }
}

view Group(
  count: Int,
  matches: List<Match>,
  request: Request,
  featured: Arrangement?,
  on.point: Arrangement,
) {
  var shows_all = false
  (title, absence) = group_words(count)
  shown = if @shows_all { matches.size } else { min(matches.size, first_few) }

  <section aria-label={title}>
    if matches.is_empty() {
      <p class="absence">{absence}</p>
    } else {
      <p class="group-title">{title}</p>
    }
    for at, found in matches[..shown] key at {
      <MatchCard
        found={found}
        request={request}
        class.featured={found.arrangement == featured}
        on.pointerenter={on.point(found.arrangement)}
        on.focusin={on.point(found.arrangement)}
      />
    }
    if matches.size > first_few {
      <button
        type="button"
        class="ghost"
        aria-expanded={@shows_all}
        on.click={@shows_all = not @shows_all}
      >
        if @shows_all {
          "Show fewer {title.lower_ascii()}"
        } else {
          "Show more {title.lower_ascii()}"
        }
      </button>
    }
  </section>
}
