// The gap from above, to scale, with the parts laid in it.
import ../notation/quantities { millimeters_text }
import ../rules/space { Space, Spot }

pub view Footprint(spots: List<Spot>, space: Space) {
  length = spots.map(spot => spot.x + spot.length).max() else return
  width = spots.map(spot => spot.y + spot.width).max() else return
  (gap_length, gap_width) = (space.length else length, space.width else width)

  // Both numbers share the one unit, so all of this stays on one line.
  covered = "{millimeters_text(length)} × {millimeters_text(width)} mm"

  <figure class="footprint">
    <svg viewBox="0 0 {gap_length} {gap_width}" aria-hidden="true">
      <rect class="gap" width={gap_length} height={gap_width}/>
      for at, spot in spots key at {
        <rect class="spot" x={spot.x} y={spot.y} width={spot.length} height={spot.width}/>
      }
    </svg>
    <figcaption>"Covers {covered.replace(" ", "\u{a0}")}"</figcaption>
  </figure>
}
