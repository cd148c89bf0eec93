// Saving the drawers to a file, and loading them from one.
import browser
import icons { Icon }
import uploads
import widgets/toasts
import ../notation/quantities { unbroken }
import ./question
import ./sheet
import ./store

// That's tens of thousands of drawers, and more than a browser would store.
const max_file_bytes = 2_000_000

pub view TransferButtons() {
  <uploads.FileButton
    class="ghost"
    accept=".csv,text/csv"
    multiple={false}
    data-tip="Replace your drawers with a CSV file's"
    on.files={for file in value { import_file(file) }}
  >
    <Icon name={icons.upload}/>"Import"
  </uploads.FileButton>
  <button
    type="button"
    class="ghost"
    data-tip="Save a CSV file, which also shows how to write one"
    on.click={export_file()}
  >
    <Icon name={icons.download}/>"Export"
  </button>
}

fn export_file() {
  Files.download(File([sheet.write(store.owned.drawers.values())], "drawers.csv"))
}

// A file replaces the drawers. If it added to them, importing it twice would double the stock.
action import_file(file: File) {
  restart if running

  // It has no other way to change what's saved, so the claim in app.stet covers all that it does.
  claim never uses Storage except [store.replace_all]

  if Files.size(file) > max_file_bytes {
    return refuse("That file is too large to be a list of drawers.")
  }

  text = await Files.read_text(file) else return refuse("Save the file as CSV in UTF-8.")
  offered = sheet.read(text) catch error { return refuse(error.message) }
  if offered.rows.is_empty() { return refuse("The file has no drawers in it.") }
  if not await question.ask(offered) { return }
  store.replace_all(offered.drawers(), "Replaced your drawers with the file's {offered.rows.size}.")
}

fn refuse(reason: Str) {
  toasts.show("Nothing was imported. {unbroken(reason)}", kind: :error, duration: 15s)
}
