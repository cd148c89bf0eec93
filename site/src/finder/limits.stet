// The fields for a request's limits.
import ../notation/quantities
import ../rules/judge { PartCount }
import ./query { is_side }

// A phone's keypad for decimals has no plus, minus or slash, so this asks for the whole keyboard.
pub view ErrorField(edit text: Text) {
  has_sides = @text.has('/') and quantities.read_percent(@text) is none

  <LimitField
    label="Allowed error"
    unit={if has_sides { "%" } else { "± %" }}
    inputmode="text"
    text={edit @text}
    is_valid={quantities.read_error(@text) is not none}
    problem={
      if has_sides {
        "Give it as +80/-20, with up to 900 above and under 100 below."
      } else {
        "Give a percentage below 100."
      }
    }
  />
}

pub view VoltageField(edit text: Text) {
  <LimitField
    label="Voltage across it"
    unit="V"
    inputmode="decimal"
    text={edit @text}
    is_valid={quantities.read_voltage(@text) is not none}
    problem="Give volts, such as 3.3."
  />
}

view LimitField(label: Str, unit: Str, edit text: Text, is_valid: Bool, problem: Str, ...input) {
  <label class="limit">
    {label}
    <span class="input">
      <input
        aria-label={label}
        autocomplete="off"
        value={edit @text}
        aria-invalid={not is_valid}
        ...
      />
      <span class="muted">{unit}</span>
    </span>
    if not is_valid { <small class="danger">{problem}</small> }
  </label>
}

pub view PartsField(edit most: PartCount) {
  <div class="field" role="group" aria-labelledby="most-parts">
    <span id="most-parts">"Most parts"</span>
    <div class="segmented">
      for count in 1..=3 {
        <button
          type="button"
          aria-label="At most {count.with_noun("part")}"
          aria-pressed={count == @most}
          on.click={@most = count}
        >
          "{count}"
        </button>
      }
    </div>
  </div>
}

pub view GapField(edit length: Text, edit width: Text, edit height: Text) {
  <div class="field gap-field" role="group" aria-labelledby="gap">
    <span id="gap">"Space for it, in millimeters"</span>
    <div class="sides">
      <Side label="Length" text={edit @length}/>
      <Side label="Width" text={edit @width}/>
      <Side label="Height" text={edit @height}/>
    </div>
    if not [@length, @width, @height].all(side => is_side(side)) {
      <small class="danger">"Give a length above 0, or leave it blank for no limit."</small>
    }
  </div>
}

view Side(label: Str, edit text: Text) {
  <label class="input">
    <span class="muted">{label}</span>
    <input
      aria-label={label}
      inputmode="decimal"
      autocomplete="off"
      placeholder="any"
      value={edit @text}
      aria-invalid={not is_side(@text)}
    />
  </label>
}
