// The screen that lists every drawer, and where they're added, changed and removed.
import fields
import icons { Icon }
import extra/data_table { DataTable, Query }
import ../drawing/part_art { PartArt }
import ../notation/codes
import ../notation/markings { Verdict }
import ../notation/prefixed { letter_code }
import ../notation/quantities { amount_text, power_text, tolerance_text, unbroken, voltage_text }
import ../rules/cabinet { Cabinet, Drawer, Opened }
import ../rules/units { Kind }
import ./drawer_form { DrawerForm }
import ./store
import ./transfer { TransferButtons }

// A drawer as the table sorts and searches it.
data Row {
  id: Int,
  label: Text,
  kind: Text,
  order: Int,
  spellings: Text,
  tolerance: Text,
  rating: Text,
  package: Text,
  count: Int,
}

pub Row is fields.Fields

// This is above any Amount, so that sorting by value keeps the two kinds apart.
const kind_step = 2_000_000_000_000_000

fn rows_of(cabinet: Cabinet, search: Str) -> List<Row> {
  verdicts = Kind.all.map(kind => markings.interpret(search, kind))
  cabinet.drawers.map((id, drawer) => row_of(id, drawer, search, verdicts[Int(drawer.part.kind)]))
}

// The table compares texts, so a row takes on the text that's searched for if that means its value.
fn row_of(id: Int, drawer: Drawer, search: Str, verdict: Verdict) -> Row {
  part = drawer.part
  (kind, amount, volts) = (part.kind, part.amount, voltage_text(part.max_voltage))

  // It also ignores case, so a row's own spellings are left out if the search's case matters.
  is_cased = verdict.others().any(it => it.kind == kind and it.notation == :miscased)
  letters = letter_code(kind, amount)
  written = "{amount_text(kind, amount)} {letters} {letters.replace("µ", "u")}"
  Row {
    id,
    label: drawer.label,
    kind: kind.title,
    order: Int(kind) * kind_step + amount,
    spellings: [
      if is_cased { "" } else { written },
      codes.digit_code(kind, amount) else "",
      if verdict is :taken(reading, _) and reading.amount == amount { search } else { "" },
    ].join(" "),
    tolerance: tolerance_text(part.tolerance),
    rating: if part.max_power is some(power) { "{power_text(power)}, {volts}" } else { volts },
    package: part.package.label,
    count: drawer.count,
  }
}

type Form = closed | adding | editing(Opened)

pub view Drawers() {
  var form = Form.closed
  var query = Query {}
  live columns = [
    data_table.column("label", "Drawer", also_shows: ["spellings"]),
    data_table.column("order", "Value", cell_class: "card-top", searchable: false),
    data_table.column("kind", "Kind", filter: true, cell_class: "wide-only"),
    data_table.column("tolerance", "Tolerance"),
    data_table.column("rating", "Rated for", sortable: false),
    data_table.column("package", "Package", filter: true),
    data_table.column("count", "In stock", searchable: false),
    data_table.actions_column("Change", width: 96),
  ]
  live table = data_table.table(
    rows_of(store.owned, @query.search),
    row => "{row.id}",
    @columns,
    @query,
    default_sort: "label",
    on.query: @query = value,
  )

  <section class="drawers" aria-label="Your drawers">
    <DataTable
      table={@table}
      label="Your drawers"
      empty="You have no drawers yet. Add one, or import a list."
    >
      view cell(row, field) {
        drawer = store.owned.drawers.get(row.id) else return
        match field {
          "label" => <span class="drawer-tag">{row.label}</span>
          "order" => <Contents drawer={drawer}/>
          "actions" => <RowButtons
            id={row.id}
            drawer={drawer}
            on.edit={@form = :editing(Opened { id: row.id, drawer })}
          />
          else => "{unbroken(@table.cell_text(row, field))}"
        }
      }
      view buttons() {
        <TransferButtons/>
        <button type="button" class="primary" on.click={@form = :adding}>
          <Icon name={icons.plus}/>"Add a drawer"
        </button>
      }
    </DataTable>
  </section>
  match @form {
    :closed => {}
    :adding => <DrawerForm on.close={@form = :closed}/>
    :editing(opened) => <DrawerForm opened={opened} on.close={@form = :closed}/>
  }
}

view Contents(drawer: Drawer) {
  <span class="contents">
    <strong>{unbroken(amount_text(drawer.part.kind, drawer.part.amount))}</strong>
    <svg viewBox="-40 -22 80 44" aria-hidden="true"><PartArt part={drawer.part}/></svg>
  </span>
}

view RowButtons(id: Int, drawer: Drawer, on.edit) {
  name = "{drawer.label}, {amount_text(drawer.part.kind, drawer.part.amount)}"

  <span class="row-buttons">
    <button
      type="button"
      class="ghost icon small"
      aria-label="Edit {name}"
      data-tip="Edit"
      on.click={on.edit()}
    >
      <Icon name={icons.pencil}/>
    </button>
    <button
      type="button"
      class="ghost icon small"
      aria-label="Remove {name}"
      data-tip="Remove"
      on.click={store.remove(id)}
    >
      <Icon name={icons.trash_2}/>
    </button>
  </span>
}
