// The drawers as a CSV file, to keep as a backup or to fill in with a spreadsheet.
import csv
import ../notation/markings
import ../rules/cabinet { Drawer }
import ../rules/part { Package }
import ../rules/units { Amount, Kind }
import ./entry { Entry }

const columns: List<Text> = [
  "drawer", "kind", "value", "tolerance", "count", "package", "voltage", "power", "size",
]

const needed_columns = ["drawer", "value", "count", "package"]

pub data Unreadable { message: Text }

// What a file holds. A column that wasn't read may be a note, or a rating by another name.
pub data Sheet { rows: List<Row>, unread_columns: List<Text> }

// A drawer, the line of the file that it's on, and its value as it was written there.
pub data Row { line: Int, value: Text, drawer: Drawer }

// A row whose value has `others` for meanings, besides the one that its drawer has.
pub data Guess { row: Row, others: List<Amount> }

pub fn Sheet.drawers(self) -> List<Drawer> { @rows.map(row => row.drawer) }

pub fn Sheet.guesses(self) -> List<Guess> {
  // Whatever a value could mean on its kind of part is either stored or listed.
  claim every row in @rows {
    if markings.readings(row.value, row.drawer.part.kind) returns found {
      every reading in found {
        reading.amount == row.drawer.part.amount
          or any guess in result { guess.row == row and guess.others.has(reading.amount) }
      }
    }
  }

  @rows
    .map(row => Guess { row, others: row.other_meanings() })
    .filter(it => not it.others.is_empty())
}

fn Row.other_meanings(self) -> List<Amount> {
  part = @drawer.part
  markings.readings(@value, part.kind).map(it => it.amount).filter(amount => amount != part.amount)
}

pub fn write(drawers: [Drawer]) -> Text {
  var out = csv.Writer.for_people(',')
  out.write_row(columns)
  for drawer in drawers {
    Entry { label, kind, value, tolerance, count, package, voltage, power, size } = Entry.of(drawer)
    out.write_row([label, kind.name, value, tolerance, count, package.label, voltage, power, size])
  }

  // Excel needs this mark to read Ω and µ.
  "\u{feff}{out.take_text()}"
}

// Reads all of the rows or none, so that a mistake can't quietly lose a drawer.
pub fn read(text: Str) -> Sheet fails Unreadable {
  read_rows(text) catch csv.ParseError(error) {
    fail Unreadable { message: "Line {error.line} isn't valid CSV." }
  }
}

fn column_for(heading: Str) -> Text { heading.trim().lower_ascii() }

fn read_rows(text: Str) -> Sheet {
  var rows = csv.named_reader(text, csv.guess_separator(text))
  headings = copy rows.names
  rows.rename_columns(name => column_for(name))
  for name in needed_columns {
    if not rows.names.has(name) {
      fail Unreadable { message: "There's no column called “{name}”." }
    }
  }

  var found = List<Row>(), filled = Set<Int>()
  while rows.next() {
    if rows.row.all(text_in_cell => text_in_cell.is_blank()) { continue }
    found.push(read_row(rows))
    for at, text_in_cell in rows.row {
      if not text_in_cell.is_blank() { filled.add(at) }
    }
  }

  Sheet { rows: found, unread_columns: name_unread(headings, filled) }
}

// Spreadsheets add empty columns, so one with no heading only counts if it's among the `filled`.
fn name_unread(headings: [Text], filled: Set<Int>) -> List<Text> {
  var names = List<Text>()
  for at, heading in headings {
    if heading.is_blank() {
      if filled.has(at) { names.push("the blank heading of column {at + 1}") }
    } else if not columns.has(column_for(heading)) {
      names.push("“{heading}”")
    }
  }

  names
}

fn read_row(row: csv.Reader) -> Row {
  package = package_named(cell(row, "package")) else fail at_line(
    row,
    "The package has to be one of: {Package.all.map(it => it.label).join(", ")}.",
  )
  kind = kind_in(row, package) else fail at_line(row, "The kind has to be resistor or capacitor.")
  entry = Entry {
    label: cell(row, "drawer"),
    kind,
    value: cell(row, "value"),
    tolerance: cell(row, "tolerance"),
    voltage: cell(row, "voltage"),
    power: cell(row, "power"),
    package,
    size: cell(row, "size"),
    count: cell(row, "count"),
  }

  drawer = entry.drawer() catch problem { fail at_line(row, problem.message) }
  Row { line: row.line, value: entry.value, drawer }
}

// The kind can be left out if the value or the package shows it. A chip marked 104 could be either.
fn kind_in(row: csv.Reader, package: Package) -> Kind? {
  named = cell(row, "kind").lower_ascii()
  if not named.is_empty() { return Kind.from_name(named) }

  value = cell(row, "value")
  suited = Kind.all.filter(kind => package.suits(kind))
  readable = suited.filter(kind => markings.interpret(value, kind).kind() == kind)
  if readable.size > 1 { none } else { readable.first() else suited[0] }
}

// A spreadsheet may have turned 0603 into 603.
fn package_named(name: Str) -> Package? {
  wanted = name.lower_ascii().replace(" ", "").pad_start(4, '0')
  Package.all.first_where(package => package.label.lower_ascii().replace(" ", "") == wanted)
}

fn cell(row: csv.Reader, column: Str) -> Text {
  csv.unescape_formula(row.get(column) else "").trim()
}

fn at_line(row: csv.Reader, message: Str) -> Unreadable {
  Unreadable { message: "Line {row.line}: {message}" }
}
