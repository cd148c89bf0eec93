// The question that an import asks before it replaces the drawers.
import widgets/dialog
import ./sheet { Sheet }
import ./store

var asked: Sheet? = none
var answer: Bool? = none

// Shows the file in the page's one ImportQuestion, and waits to hear whether to import it.
pub fn ask(offered: Sheet) -> Bool {
  @answer = none
  @asked = offered
  on_exit(() => @asked = none)
  await until @answer is not none
  @answer == true
}

pub view ImportQuestion() {
  offered = @asked else return

  <dialog.AlertDialog
    class="import-question"
    aria-labelledby="import-title"
    on.close={@answer = false}
  >
    <h2 id="import-title">"Replace your drawers?"</h2>
    <p>
      "{store.owned.drawers.size.with_noun("drawer")} will go, and {offered.drawers.size.with_commas()} will come from the file."
    </p>
    if not offered.unread_columns.is_empty() {
      <p class="alert warning">
        "What's under {offered.unread_columns.map(it => "“{it}”").join(", ")} wasn't read. If that's a rating or a size, cancel, and name its column as an exported file does."
      </p>
    }
    <footer>
      <button type="button" autofocus on.click={@answer = false}>"Cancel"</button>
      <button type="button" class="danger" on.click={@answer = true}>"Replace my drawers"</button>
    </footer>
  </dialog.AlertDialog>
}
