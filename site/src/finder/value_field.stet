// The field for the wanted value, which says how it read what was typed.
import ../notation/bands
import ../notation/markings
import ../notation/quantities { amount_text, error_text, unbroken }
import ../notation/reading { Reading }
import ../notation/typing { Typing }
import ../rules/units { Allowance, Kind }
import ./band_picker { BandPicker }

table Example | text: Str                | kind: Kind | error: Str {
  letter_code | "4k7"                    | :resistor  | "2"
  digit_code  | "104K"                   | :capacitor | "10"
  plain       | "330 nF"                 | :capacitor | "10"
  eia_96      | "18C"                    | :resistor  | "1"
  bands       | "green brown brown gold" | :resistor  | "5"
}

pub view ValueField(edit kind: Kind, edit text: Text, edit error: Text) {
  var typing = Typing()
  live verdict = markings.interpret(@text, @kind)
  live is_short_of_bands = (bands.parse(@text.lower_ascii())?.size else 3) < 3

  fn write(typed: Str) {
    @text = typed
    @kind = @typing.kind_after(typed, @kind)
  }

  fn choose(kind: Kind) {
    @kind = kind
    @typing = Typing()
  }

  fn try_example(example: Example) {
    @text = example.text
    choose(example.kind)
    @error = example.error
  }

  <div class="value-field">
    <div class="heading">
      <label for="value">"Value or marking"</label>
      <div class="segmented" role="group" aria-label="Kind of part">
        for choice in Kind.all {
          <button type="button" aria-pressed={choice == @kind} on.click={choose(choice)}>
            {choice.title}
          </button>
        }
      </div>
    </div>
    <input
      id="value"
      value={@text}
      on.input={write(value)}
      placeholder="4k7, 104, 0.1 µF…"
      autocomplete="off"
      autocapitalize="off"
      spellcheck="false"
      aria-describedby="reading"
      class.long={@text.size > 16}
      aria-invalid={@verdict is not :taken(_, _) and not @is_short_of_bands}
    />
    <p id="reading" aria-live="polite">
      match @verdict {
        :taken(reading, _) => {
          "Read as "
          <strong>{unbroken(amount_text(@kind, reading.amount))}</strong>
          ", from {reading.notation.label}. "
          <MarkedTolerance reading={reading} error={edit @error}/>
        }
        :split_milliohm(_) => <span class="danger">{markings.milliohm_rule}</span>
        :unreadable if @text.is_blank() => "Type what's on the part, or on the schematic."
        :unreadable if @is_short_of_bands => "Keep going: a resistor has at least three bands."
        :unreadable => <span class="danger">"That doesn't read as a {@kind.name}'s value."</span>
      }
    </p>
    <div class="suggestions">
      others = markings.alternatives(@text, @kind)
      if others.is_empty() {
        "Try"
        for example in Example.all {
          <button type="button" class="small" on.click={try_example(example)}>
            {example.text}
          </button>
        }
      } else {
        "Or did you mean"
        for at, other in others key at {
          spelled = amount_text(other.kind, other.amount)
          <button type="button" class="small" on.click={write(spelled)}>{spelled}</button>
        }
      }
    </div>
    if @kind == :resistor { <BandPicker text={@text} on.write={write(value)}/> }
  </div>
}

// A marking's tolerance is only offered, since "104K" has to find just what "100 nF" does.
view MarkedTolerance(reading: Reading, edit error: Text) {
  tolerance = reading.tolerance else return
  marked = Allowance { below: tolerance.below, above: tolerance.above }

  if quantities.read_error(@error) != marked {
    <button type="button" class="link" on.click={@error = quantities.typed_error(marked)}>
      "Allow its marked {error_text(marked)}"
    </button>
  }
}
