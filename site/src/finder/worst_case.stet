// An arrangement's worst-case range, and how far its ends are from the wanted value.
import ../notation/quantities { unbroken }
import ../rules/judge { Request }
import ../rules/range { Range }
import ./figures { offset_text, range_text }

// A brief one runs on as a sentence, and leaves out the percentages on a phone.
pub view WorstCase(range: Range, request: Request, is_brief: Bool = false) {
  (low, high) = figures.offsets(range, request.amount)

  <p class.brief={is_brief}>
    <span class="muted">"Worst case "</span>
    <strong class="range">{unbroken(range_text(request.kind, range))}</strong>
    <span class="offsets muted" class.wide-only={is_brief}>
      "{if is_brief { ", " } else { "" }}{offset_text(low)} to {offset_text(high)}"
    </span>
  </p>
}
