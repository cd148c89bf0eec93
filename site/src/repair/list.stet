// The screen that shows the repair list.
import ../inventory/store
import ../rules/repair { Line }
import ./words

pub view RepairList() {
  if store.repair_list.lines.is_empty() {
    <p class="empty">
      "Your repair list is empty. Search for each value that the board needs, and press “Add to repair list”."
    </p>
  } else {
    <div class="lines">
      for line in store.repair_list.lines { <LineCard line={line}/> }
    </div>
  }
}

view LineCard(line: Line) {
  <section class="line" aria-label={words.title_of(line)}>
    <header>
      <hgroup>
        <h3>{words.title_of(line)}</h3>
        <p>"{line.places.with_noun("place")}, {words.limits_of(line.request)}"</p>
      </hgroup>
    </header>
  </section>
}
