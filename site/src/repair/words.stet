// How a line's request is written.
import ../notation/quantities { amount_text, error_text, millimeters_text, unbroken, voltage_text }
import ../rules/judge { Request }
import ../rules/repair { Line }

pub fn value_of(request: Request) -> Text {
  "{unbroken(amount_text(request.kind, request.amount))} {error_text(request.error)}"
}

// Limits that are as wide as they can be go unsaid.
pub fn limits_of(request: Request) -> Text {
  var limits: List<Text> = [voltage_text(request.voltage)]
  if request.max_parts < 3 { limits.push("at most {request.max_parts.with_noun("part")}") }

  space = request.space
  for (side, word) in [(space.length, "long"), (space.width, "wide"), (space.height, "high")] {
    if side is some(microns) { limits.push("up to {millimeters_text(microns)} mm {word}") }
  }

  unbroken(limits.join(", "))
}

pub fn title_of(line: Line) -> Text {
  if line.name.is_empty() {
    value_of(line.request)
  } else {
    "{line.name}: {value_of(line.request)}"
  }
}
