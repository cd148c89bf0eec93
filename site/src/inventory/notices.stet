// Says so whenever the drawers that are searched aren't the person's own.
import ./store

pub view DamageNotice() {
  if store.is_unreadable {
    <p class="alert danger" role="alert">
      "Your saved drawers couldn't be read. If you exported them, import that file."
    </p>
  }
}

pub view SampleNotice(on.start) {
  if store.is_sample {
    <div class="sample">
      <span>"These are sample drawers, so that there's something to search."</span>
      <button
        type="button"
        class="link"
        on.click={
          store.remove_sample()
          on.start()
        }
      >
        "Empty them and enter my own"
      </button>
      <button type="button" class="link" on.click={store.adopt_sample()}>"Keep them"</button>
    </div>
  }
}
