// The question that an import asks before it replaces the drawers.
import widgets/dialog
import ../notation/quantities { amount_text, unbroken }
import ./sheet { Guess, Sheet }
import ./store

var asked: Sheet? = none
var answer: Bool? = none

// Shows the file in the page's one ImportQuestion, and waits to hear whether to import it.
pub fn ask(offered: Sheet) -> Bool {
  @answer = none
  @asked = offered
  on_exit(() => @asked = none)
  await until @answer is not none
  @answer == true
}

pub view ImportQuestion() {
  offered = @asked else return

  <dialog.AlertDialog
    class="import-question"
    aria-labelledby="import-title"
    on.close={@answer = false}
  >
    <h2 id="import-title">"Replace your drawers?"</h2>
    // Only this part scrolls, so the buttons stay in sight however long the list is.
    <div class="findings" role="region" aria-label="What the import would do" tabindex="0">
      <p>
        "{store.owned.drawers.size.with_noun("drawer")} will go, and {offered.rows.size.with_commas()} will come from the file."
      </p>
      if not offered.unread_columns.is_empty() {
        <p class="alert warning">
          "What's under {offered.unread_columns.join(", ")} wasn't read. If that's a rating or a size, cancel, and name its column as an exported file does."
        </p>
      }
      <Guesses guesses={offered.guesses()}/>
    </div>
    <footer>
      <button type="button" autofocus on.click={@answer = false}>"Cancel"</button>
      <button type="button" class="danger" on.click={@answer = true}>"Replace my drawers"</button>
    </footer>
  </dialog.AlertDialog>
}

view Guesses(guesses: List<Guess>) {
  if guesses.is_empty() { return }

  <h3>"{guesses.size.with_noun("value")} could mean something else"</h3>
  <small class="muted">
    "If one is taken wrongly, cancel, and write it with its unit, as it's shown here."
  </small>
  <ul>
    for guess in guesses key guess.row.line {
      part = guess.row.drawer.part
      others = guess.others.map(amount => unbroken(amount_text(part.kind, amount)))
      <li>
        "Line {guess.row.line}: “{unbroken(guess.row.value)}” is taken as "
        <strong>{unbroken(amount_text(part.kind, part.amount))}</strong>
        ", but could be {others.join(" or ")}."
      </li>
    }
  </ul>
}
