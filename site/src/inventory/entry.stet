// A drawer as someone types it, whether into the form or into a spreadsheet.
import unicode
import ../notation/decimals
import ../notation/markings
import ../notation/quantities
import ../notation/reading { Reading }
import ../rules/cabinet { Count, Drawer }
import ../rules/part { Dimensions, Package, Part }
import ../rules/units { Amount, Kind, Microwatts, Millivolts, Tolerance }

// A blank tolerance or voltage is taken from the marking, as in "104K 50V". A blank size, and a
// resistor's blank ratings, are taken from the package.
pub data Entry {
  label: Text = "",
  kind: Kind = :resistor,
  value: Text = "",
  tolerance: Text = "",
  voltage: Text = "",
  power: Text = "",
  package: Package = :axial_quarter,
  size: Text = "",
  count: Text = "",
}

pub table Problem | message: Str {
  label           | "Give the drawer a label of up to 12 characters, such as B4."
  value           | "Give a value such as 4k7, 100 nF or 104."
  milliohms       | markings.milliohm_rule
  tiny_can        | "No can is below 0.1 µF. Write its unit, as in 47 µF."
  tolerance       | "Give a tolerance, such as 5% or +80/-20%, that agrees with any marking."
  bare_tolerance  | "Write the unit of a tolerance below 1, as in 0.5%. A spreadsheet's 0.05 may mean 5%."
  voltage         | "Give a rated voltage, such as 50 V, that agrees with any marking."
  power           | "Give the rated power, such as 1/4 W or 100 mW."
  bare_power      | "Write the unit of a power above 10, as in 100 mW or 25 W."
  package         | "That package doesn't suit this kind of part."
  size            | "Give three lengths in millimeters, such as 6.5 × 2.5 × 2.5."
  count           | "Give a whole number, from 0 to a million."
}

const max_label_length = 12
const least_can: Amount = 100_000_000  // 0.1 µF

// In millionths of a percent, and of a watt.
const least_bare_tolerance = 1_000_000
const most_bare_power = 10_000_000

// The drawer that's described, or none if there are any `problems`.
pub fn Entry.drawer(self) -> Drawer? {
  Drawer { label: try @read_label(), part: try @part(), count: try @read_count() }
}

pub fn Entry.part(self) -> Part? {
  // The part is what its marking says, whatever the other fields and the package have.
  claim if result is some(part) and @reading() returns reading {
    reading is some(marked)
      and (part.kind, part.amount) == (@kind, marked.amount)
      and (marked.tolerance is none or marked.tolerance == part.tolerance)
      and (marked.voltage is none or marked.voltage == part.max_voltage)
  }

  // A figure that's typed is never passed over for a typical one.
  claim if result is some(part) {
    (@tolerance.is_blank() or quantities.read_tolerance(@tolerance) == part.tolerance)
      and (@voltage.is_blank() or quantities.read_voltage(@voltage) == part.max_voltage)
      and (@power.is_blank()
        or @kind == :capacitor
        or quantities.read_power(@power) == part.max_power)
      and (@size.is_blank() or quantities.read_size(@size) == part.size)
  }

  // A capacitor's voltage is never guessed.
  claim if result is not none and @kind == :capacitor and @reading() returns some(marked) {
    marked.voltage is not none or not @voltage.is_blank()
  }

  // However it's written, no can is taken to be below 0.1 µF.
  claim if result is some(part) and part.package.body == :can { part.amount >= 100_000_000 }

  if not @package.suits(@kind) or @is_tiny_can() { return none }

  Part {
    kind: @kind,
    amount: (try @reading()).amount,
    tolerance: try @read_tolerance(),
    max_voltage: try @read_voltage(),
    max_power: if @kind == :resistor { some(try @read_power()) } else { none },
    package: @package,
    size: try @read_size(),
  }
}

pub fn Entry.problems(self) -> List<Problem> {
  // The wrong package has no typical ratings to offer, and asking for those would only mislead.
  if not @package.suits(@kind) { return [:package] }

  Problem.all.filter(problem => match problem {
    :label => @read_label() is none
    :value => markings.interpret(@value, @kind) is :unreadable
    :milliohms => markings.interpret(@value, @kind) is :split_milliohm(_)
    :tiny_can => @is_tiny_can()
    :tolerance => @read_tolerance() is none and not @tolerance_needs_unit()
    :bare_tolerance => @tolerance_needs_unit()
    :voltage => @read_voltage() is none
    :power => @kind == :resistor and @read_power() is none and not @power_needs_unit()
    :bare_power => @kind == :resistor and @power_needs_unit()
    :package => false
    :size => @read_size() is none
    :count => @read_count() is none
  })
}

pub fn Entry.reading(self) -> Reading? { markings.read(@value, @kind) }

// A can's bare "100" is in microfarads, though it reads as picofarads. It's refused, not guessed
// at.
fn Entry.is_tiny_can(self) -> Bool {
  @package.body == :can and @reading() is some(marked) and marked.amount < least_can
}

// A spreadsheet holds 5% as 0.05.
fn Entry.tolerance_needs_unit(self) -> Bool {
  quantities.read_bare(@tolerance) is some(number) and number < least_bare_tolerance
}

// A power of 100 is likelier to be in milliwatts.
fn Entry.power_needs_unit(self) -> Bool {
  quantities.read_bare(@power) is some(number) and number > most_bare_power
}

fn Entry.read_label(self) -> Text? {
  label = unicode.trim(@label)
  if 1 <= label.char_count() <= max_label_length { copy label } else { none }
}

// A field may be left over from the drawer before, so it's refused if the marking contradicts it.
pub fn Entry.read_tolerance(self) -> Tolerance? {
  if @tolerance_needs_unit() { return none }

  marked = @reading()?.tolerance
  if @tolerance.is_blank() { marked } else { agreed(quantities.read_tolerance(@tolerance), marked) }
}

pub fn Entry.read_voltage(self) -> Millivolts? {
  marked = @reading()?.voltage
  if not @voltage.is_blank() { return agreed(quantities.read_voltage(@voltage), marked) }
  if marked is none and @kind == :resistor { @package.voltage } else { marked }
}

fn agreed<T: Equal + Copy + Owned>(typed: T?, marked: T?) -> T? {
  if marked is none or typed == marked { typed } else { none }
}

fn Entry.read_power(self) -> Microwatts? {
  if @power_needs_unit() { return none }
  if @power.is_blank() { @package.power } else { quantities.read_power(@power) }
}

fn Entry.read_size(self) -> Dimensions? {
  if @size.is_blank() { @package.size() } else { quantities.read_size(@size) }
}

fn Entry.read_count(self) -> Count? { Count.of(try decimals.read(@count.trim(), 0)) }

// Writes out every field, so that nothing depends on the package's typical figures.
pub fn Entry.of(drawer: Drawer) -> Entry {
  part = drawer.part
  Entry {
    label: drawer.label,
    kind: part.kind,
    value: quantities.amount_text(part.kind, part.amount),
    tolerance: quantities.tolerance_text(part.tolerance),
    voltage: quantities.voltage_text(part.max_voltage),
    power: part.max_power.map(power => quantities.power_text(power)) else "",
    package: part.package,
    size: quantities.size_text(part.size),
    count: "{drawer.count}",
  }
}

// Leaves blank whatever is typical of the package, so that it follows a change of package.
pub fn Entry.to_edit(drawer: Drawer) -> Entry {
  part = drawer.part
  var entry = Entry.of(drawer)
  if part.size == part.package.size() { entry.size = "" }
  if part.max_power == part.package.power { entry.power = "" }
  if part.kind == :resistor and part.package.voltage == part.max_voltage { entry.voltage = "" }
  entry
}
