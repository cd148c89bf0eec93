// An arrangement drawn as parts on a circuit board, each with its drawer's label.
import ../notation/quantities { amount_text }
import ../rules/judge { Arrangement }
import ../rules/part { Part }
import ../rules/shape { Shape }
import ./part_art { PartArt }

const width = 320

// The centers of the parts, in the order of the arrangement's picks, and the copper between them.
// The terminals are at the two sides, at the height of `middle`.
data Diagram { centers: List<(Int, Int)>, middle: Int, copper: Literal }

fn diagram_of(shape: Shape) -> Diagram {
  match shape {
    :single => Diagram { centers: [(160, 28)], middle: 28, copper: "M12 28H308" }
    :series_2 => Diagram { centers: [(105, 28), (215, 28)], middle: 28, copper: "M12 28H308" }
    :series_3 => Diagram {
      centers: [(64, 28), (160, 28), (256, 28)],
      middle: 28,
      copper: "M12 28H308",
    }
    :parallel_2 => Diagram {
      centers: [(160, 28), (160, 96)],
      middle: 62,
      copper: "M12 62H80M80 28H240V96H80ZM240 62H308",
    }
    :parallel_3 => Diagram {
      centers: [(160, 28), (160, 96), (160, 164)],
      middle: 96,
      copper: "M12 96H308M80 28H240V164H80Z",
    }
    :before_a_pair => Diagram {
      centers: [(78, 62), (214, 28), (214, 96)],
      middle: 62,
      copper: "M12 62H146M146 28H282V96H146ZM282 62H308",
    }
    :beside_a_row => Diagram {
      centers: [(160, 28), (107, 96), (213, 96)],
      middle: 62,
      copper: "M12 62H44M44 28H276V96H44ZM276 62H308",
    }
  }
}

// `labels` has one for each of the arrangement's picks.
pub view Board(arrangement: Arrangement, labels: List<Text>) {
  diagram = diagram_of(arrangement.shape)

  <svg
    class="board"
    viewBox="0 0 {width} {2 * diagram.middle + 16}"
    role="img"
    aria-label={arrangement.shape.title}
  >
    <path class="copper" d={diagram.copper}/>
    for x in [12, width - 12] {
      <circle class="terminal" cx={x} cy={diagram.middle} r="6"/>
    }
    for at, pick in arrangement.picks key at {
      (x, y) = diagram.centers[at]
      <g class="placed" transform="translate({x} {y})">
        <PartArt part={pick.part}/>
        <Caption label={labels[at]} part={pick.part}/>
      </g>
    }
  </svg>
}

// After a long label, the value would run into the next part's caption.
view Caption(label: Str, part: Part) {
  amount = amount_text(part.kind, part.amount)

  <text y="34">
    <tspan class="label">{label}</tspan>
    if label.char_count() + amount.char_count() <= 12 { <tspan class="amount">" {amount}"</tspan> }
  </text>
}
