// Follows the kind of part that's meant, while a value is being typed.
import ../rules/units { Kind }
import ./markings

pub type Typing {}

pub fn Typing.new() -> Typing { Typing {} }

// The kind of part, now that the field says `text`.
pub fn Typing.kind_after(edit self, text: Str, current: Kind) -> Kind {
  markings.kind_of(text, current)
}
