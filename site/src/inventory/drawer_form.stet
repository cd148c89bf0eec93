// The dialog in which a drawer is added or changed.
import widgets/dialog
import ../drawing/part_art { PartArt }
import ../notation/quantities {
  amount_text, power_text, size_text, tolerance_text, unbroken, voltage_text,
}
import ../notation/typing { Typing }
import ../rules/cabinet { Opened }
import ../rules/part { Package }
import ../rules/units { Kind }
import ./entry { Entry, Problem }
import ./store

// `opened` is none for a new drawer.
pub view DrawerForm(opened: Opened? = none, on.close) {
  var typed = if opened is some(it) { Entry.to_edit(it.drawer) } else { Entry {} }
  var typing = Typing()
  var set_aside: Package? = none
  var was_refused = false
  var is_out_of_date = false
  live problems = if @was_refused { @typed.problems() } else { Map() }
  title = if opened is some(it) { "Edit drawer {it.drawer.label}" } else { "Add a drawer" }

  // The kind may switch and switch back as a value is typed, so its package is kept for it.
  fn set_kind(kind: Kind) {
    @typed.kind = kind
    if @typed.package.suits(kind) { return }

    usual: Package = if kind == :resistor { :axial_quarter } else { :disc }
    next = if @set_aside is some(kept) and kept.suits(kind) { kept } else { usual }
    @set_aside = @typed.package
    @typed.package = next
  }

  fn choose(kind: Kind) {
    set_kind(kind)
    @typing = Typing()
  }

  fn save() -> Bool {
    drawer = @typed.drawer() catch _ {
      @was_refused = true
      return false
    }

    @was_refused = false
    @is_out_of_date = not store.put(opened, drawer)
    not @is_out_of_date
  }

  // Parts tend to come in sets, so the next drawer starts with this one's package and ratings.
  fn save_and_go_on() {
    if not save() { return }
    @typed = Entry { ..@typed, label: "", value: "" }
    Window.focus("drawer-label")
  }

  <dialog.AlertDialog class="drawer-form" aria-label={title} on.close={on.close()}>
    <form on.submit={if save() { on.close() }}>
      <header><h2>{title}</h2><Preview entry={@typed}/></header>
      <div class="fields">
        <TextField
          label="Drawer label"
          id="drawer-label"
          autofocus
          placeholder="B4"
          text={edit @typed.label}
          problem={@problems.get(:label)}
        />
        <TextField
          label="How many"
          inputmode="numeric"
          text={edit @typed.count}
          problem={@problems.get(:count)}
        />
        <TextField
          label="Value"
          placeholder="4k7, 104K…"
          text={edit @typed.value}
          problem={@problems.get(:value)}
          on.input={set_kind(@typing.kind_after(@typed.value, @typed.kind))}
        />
        <label>
          "Kind"
          <select value={@typed.kind} on.change={choose(value)}>
            for kind in Kind.all { <option value={kind.name}>{kind.title}</option> }
          </select>
        </label>
        <TextField
          label="Tolerance"
          placeholder={tolerance_text(@typed.read_tolerance()) catch _ { "" }}
          text={edit @typed.tolerance}
          problem={@problems.get(:tolerance)}
        />
        <label>
          "Package"
          <select value={edit @typed.package}>
            for package in Package.all if package.suits(@typed.kind) {
              <option value={package.name}>{package.label}</option>
            }
          </select>
        </label>
        <TextField
          label="Rated voltage"
          placeholder={voltage_text(@typed.read_voltage()) catch _ { "" }}
          text={edit @typed.voltage}
          problem={@problems.get(:voltage)}
        />
        if @typed.kind == :resistor {
          <TextField
            label="Rated power"
            placeholder={@typed.package.power.map(it => power_text(it)) else ""}
            text={edit @typed.power}
            problem={@problems.get(:power)}
          />
        }
        <TextField
          label="Size, L × W × H"
          placeholder={size_text(@typed.package.size())}
          text={edit @typed.size}
          problem={@problems.get(:size)}
        />
      </div>
      <p class="muted">
        "A blank size, tolerance or rating takes the gray figure, which comes from the marking or is typical of the package."
      </p>
      if @is_out_of_date {
        <p class="alert danger" role="alert">
          "This drawer has changed since you opened it, so nothing was saved. Cancel, and open it again to see what it holds now."
        </p>
      }
      <footer>
        <button type="button" on.click={on.close()}>"Cancel"</button>
        if opened is none {
          <button type="button" on.click={save_and_go_on()}>"Save and add another"</button>
        }
        <button class="primary">"Save"</button>
      </footer>
    </form>
  </dialog.AlertDialog>
}

view TextField(label: Str, edit text: Text, problem: Problem?, ...input) {
  <label>
    {label}
    <input
      aria-label={label}
      autocomplete="off"
      spellcheck="false"
      value={edit @text}
      aria-invalid={problem is not none}
      ...
    />
    if problem is some(own) {
      <small class="danger" role="alert">{unbroken(own.message)}</small>
    }
  </label>
}

// Says how the value was read, and draws the part to compare with the one in the hand.
view Preview(entry: Entry) {
  reading = entry.reading() else return

  <div class="preview">
    <strong>{amount_text(entry.kind, reading.amount)}</strong>
    part = entry.part() catch _ { return }
    <svg viewBox="-42 -24 84 48" aria-hidden="true"><PartArt part={part}/></svg>
  </div>
}
