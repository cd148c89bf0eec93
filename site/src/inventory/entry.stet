// A drawer as someone types it, whether into the form or into a spreadsheet.
import unicode
import ../notation/decimals
import ../notation/markings
import ../notation/quantities
import ../notation/reading { Reading }
import ../rules/cabinet { Count, Drawer }
import ../rules/part { Dimensions, Package, Part }
import ../rules/units { Amount, Kind, Microwatts, Millivolts, Tolerance }

// A blank tolerance or voltage is taken from the marking, as in "104K 50V". A blank size, and a
// resistor's blank ratings, are taken from the package.
pub data Entry {
  label: Text = "",
  kind: Kind = :resistor,
  value: Text = "",
  tolerance: Text = "",
  voltage: Text = "",
  power: Text = "",
  package: Package = :axial_quarter,
  size: Text = "",
  count: Text = "",
}

// The fields that can be wrong, in the order in which they're read. The wrong package has no
// typical ratings to offer, and asking for those would only mislead, so it hides any other problem.
pub type Field = package | label | value | tolerance | voltage | power | size | count

pub table Problem | message: Str {
  label           | "Give the drawer a label of up to 12 characters, such as B4."
  value           | "Give a value such as 4k7, 100 nF or 104."
  milliohms       | markings.milliohm_rule
  tiny_can        | "No can is below 0.1 µF. Write its unit, as in 47 µF."
  tolerance       | "Give a tolerance, such as 5% or +80/-20%, that agrees with any marking."
  bare_tolerance  | "Write the unit of a tolerance below 1, as in 0.5%. A spreadsheet's 0.05 may mean 5%."
  voltage         | "Give a rated voltage, such as 50 V, that agrees with any marking."
  power           | "Give the rated power, such as 1/4 W or 100 mW."
  bare_power      | "Write the unit of a power above 10, as in 100 mW or 25 W."
  package         | "That package doesn't suit this kind of part."
  size            | "Give three lengths in millimeters, such as 6.5 × 2.5 × 2.5."
  count           | "Give a whole number, from 0 to a million."
}

const max_label_length = 12
const least_can: Amount = 100_000_000  // 0.1 µF

// In millionths of a percent, and of a watt.
const least_bare_tolerance = 1_000_000
const most_bare_power = 10_000_000

// The drawer that's described. It fails with the first of the `problems`.
pub fn Entry.drawer(self) -> Drawer fails Problem {
  _ = @read_package()  // `part` reads it too, but that would come after the label.
  Drawer { label: @read_label(), part: @part(), count: @read_count() }
}

pub fn Entry.part(self) -> Part fails Problem {
  // The part is what its marking says, whatever the other fields and the package have.
  claim if succeeds and @reading() returns reading {
    reading is some(marked)
      and (result.kind, result.amount) == (@kind, marked.amount)
      and (marked.tolerance is none or marked.tolerance == result.tolerance)
      and (marked.voltage is none or marked.voltage == result.max_voltage)
  }

  // A figure that's typed is never passed over for a typical one.
  claim if succeeds {
    (@tolerance.is_blank() or quantities.read_tolerance(@tolerance) == result.tolerance)
      and (@voltage.is_blank() or quantities.read_voltage(@voltage) == result.max_voltage)
      and (@power.is_blank()
        or @kind == :capacitor
        or quantities.read_power(@power) == result.max_power)
      and (@size.is_blank() or quantities.read_size(@size) == result.size)
  }

  // A capacitor's voltage is never guessed.
  claim if succeeds and @kind == :capacitor and @reading() returns some(marked) {
    marked.voltage is not none or not @voltage.is_blank()
  }

  // However it's written, no can is taken to be below 0.1 µF.
  claim if succeeds and result.package.body == :can { result.amount >= 100_000_000 }

  Part {
    kind: @kind,
    package: @read_package(),
    amount: @read_amount(),
    tolerance: @read_tolerance(),
    max_voltage: @read_voltage(),
    max_power: @read_power(),
    size: @read_size(),
  }
}

// Each field that's wrong, and why.
pub fn Entry.problems(self) -> Map<Field, Problem> {
  var found = Map<Field, Problem>()
  for field in Field.all {
    @check(field) catch problem { found[field] = problem }
    if found.has(:package) { break }
  }

  found
}

fn Entry.check(self, field: Field) fails Problem {
  match field {
    :package => _ = @read_package()
    :label => _ = @read_label()
    :value => _ = @read_amount()
    :tolerance => _ = @read_tolerance()
    :voltage => _ = @read_voltage()
    :power => _ = @read_power()
    :size => _ = @read_size()
    :count => _ = @read_count()
  }
}

pub fn Entry.reading(self) -> Reading? { markings.read(@value, @kind) }

fn Entry.read_package(self) -> Package fails Problem {
  if not @package.suits(@kind) { fail Problem.package }
  @package
}

fn Entry.read_label(self) -> Text fails Problem {
  label = unicode.trim(@label)
  if not 1 <= label.char_count() <= max_label_length { fail Problem.label }
  label
}

fn Entry.read_amount(self) -> Amount fails Problem {
  amount = match markings.interpret(@value, @kind) {
    :taken(reading, _) => reading.amount
    :split_milliohm(_) => fail Problem.milliohms
    :unreadable => fail Problem.value
  }

  // A can's bare "100" is in microfarads, though it reads as picofarads. It isn't guessed at.
  if @package.body == :can and amount < least_can { fail Problem.tiny_can }
  amount
}

pub fn Entry.read_tolerance(self) -> Tolerance fails Problem {
  // A spreadsheet holds 5% as 0.05.
  if quantities.read_bare(@tolerance) is some(number) and number < least_bare_tolerance {
    fail Problem.bare_tolerance
  }

  marked = @reading()?.tolerance
  if @tolerance.is_blank() { return marked else fail Problem.tolerance }
  agreed(quantities.read_tolerance(@tolerance), marked) else fail Problem.tolerance
}

pub fn Entry.read_voltage(self) -> Millivolts fails Problem {
  marked = @reading()?.voltage
  typical = if @kind == :resistor { @package.voltage } else { none }
  if @voltage.is_blank() { return marked else typical else fail Problem.voltage }
  agreed(quantities.read_voltage(@voltage), marked) else fail Problem.voltage
}

// A field may be left over from the drawer before, so it's refused if the marking contradicts it.
fn agreed<T: Equal + Copy + Owned>(typed: T?, marked: T?) -> T? {
  if marked is none or typed == marked { typed } else { none }
}

// A capacitor has none, whatever the field says.
fn Entry.read_power(self) -> Microwatts? fails Problem {
  if @kind == :capacitor { return none }

  // A power of 100 is likelier to be in milliwatts.
  if quantities.read_bare(@power) is some(number) and number > most_bare_power {
    fail Problem.bare_power
  }

  power = if @power.is_blank() { @package.power } else { quantities.read_power(@power) }
  if power is none { fail Problem.power }
  power
}

fn Entry.read_size(self) -> Dimensions fails Problem {
  if @size.is_blank() { return @package.size() }
  quantities.read_size(@size) else fail Problem.size
}

fn Entry.read_count(self) -> Count fails Problem {
  number = decimals.read(@count.trim(), 0) else fail Problem.count
  Count.of(number) else fail Problem.count
}

// Writes out every field, so that nothing depends on the package's typical figures.
pub fn Entry.of(drawer: Drawer) -> Entry {
  part = drawer.part
  Entry {
    label: drawer.label,
    kind: part.kind,
    value: quantities.amount_text(part.kind, part.amount),
    tolerance: quantities.tolerance_text(part.tolerance),
    voltage: quantities.voltage_text(part.max_voltage),
    power: part.max_power.map(power => quantities.power_text(power)) else "",
    package: part.package,
    size: quantities.size_text(part.size),
    count: "{drawer.count}",
  }
}

// Leaves blank whatever is typical of the package, so that it follows a change of package.
pub fn Entry.to_edit(drawer: Drawer) -> Entry {
  part = drawer.part
  var entry = Entry.of(drawer)
  if part.size == part.package.size() { entry.size = "" }
  if part.max_power == part.package.power { entry.power = "" }
  if part.kind == :resistor and part.package.voltage == part.max_voltage { entry.voltage = "" }
  entry
}
