// Follows the kind of part that's meant, while a value is being typed.
import ../rules/units { Kind }
import ./markings

// `switched_at` is the text that moved the kind away from the chosen one, while that's so.
pub type Typing { switched_at: Text? = none }

pub fn Typing.new() -> Typing { Typing {} }

// The kind of part, now that the field says `text`. "2G" can only be a resistor, but it's also how
// the capacitor "2G104J" starts. So a switch is taken back if more keys make sense without it.
pub fn Typing.kind_after(edit self, text: Str, current: Kind) -> Kind {
  is_switched = @switched_at is some(start) and text.starts_with(start)
  chosen = if is_switched { current.other() } else { current }
  kind = markings.kind_of(text, chosen) else current
  @switched_at = if kind == chosen { none } else { copy text }
  kind
}
