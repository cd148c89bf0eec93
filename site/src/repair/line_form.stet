// The dialog in which a line of the repair list gets its name and its number of places, and in
// which its limits are changed.
import widgets/dialog
import ../finder/limits { ErrorField, GapField, PartsField, VoltageField }
import ../finder/query { Query }
import ../inventory/store
import ../rules/judge { Request }
import ../rules/repair { Line, Refusal, most_places }
import ./words

// `opened` is none for a new line.
pub view LineForm(request: Request, opened: Line? = none, on.close) {
  var name: Text = opened?.name else ""
  var places = "{opened?.places else 1}"
  var typed = Query.of(request)
  var refusal: Text? = none
  title = if opened is none { "Add a line to the repair list" } else { "Change this line" }

  fn save() {
    count = @places.trim().to_int() else {
      @refusal = reason_for(:no_places)
      return
    }

    new_limits = @typed.limits() else {
      @refusal = "Nothing was saved, since a limit above couldn't be read."
      return
    }

    {
      if opened is some(seen) {
        store.change_line(seen, @name.trim(), count, new_limits)
      } else {
        store.add_line(@name.trim(), request, count)
      }
    } catch why {
      @refusal = reason_for(why)
      return
    }

    on.close()
  }

  <dialog.AlertDialog class="line-form" aria-label={title} on.close={on.close()}>
    <form on.submit={save()}>
      <hgroup>
        <h2>{title}</h2>
        <p>"{words.value_of(request)}, {words.limits_of(request)}"</p>
      </hgroup>
      <label>
        "Name, if you like"
        <input
          aria-label="Name"
          autofocus
          autocomplete="off"
          placeholder="C31, C35"
          value={edit @name}
        />
      </label>
      <label>
        "Places on the board"
        <input
          aria-label="Places on the board"
          inputmode="numeric"
          autocomplete="off"
          value={edit @places}
        />
      </label>
      if opened is not none {
        <div class="limits">
          <ErrorField text={edit @typed.error}/>
          <VoltageField text={edit @typed.volts}/>
          <PartsField most={edit @typed.parts}/>
          <GapField
            length={edit @typed.length}
            width={edit @typed.width}
            height={edit @typed.height}
          />
        </div>
      }
      if @refusal is some(refusal) {
        <p class="alert danger" role="alert">{refusal}</p>
      }
      <footer>
        <button type="button" on.click={on.close()}>"Cancel"</button>
        <button class="primary">
          if opened is none { "Add" } else { "Save" }
        </button>
      </footer>
    </form>
  </dialog.AlertDialog>
}

fn reason_for(refusal: Refusal) -> Text {
  match refusal {
    :no_places => "Give a whole number of places, from 1 to {most_places}."
    :full(0) => "The list is full: it holds {most_places} places."
    :full(room) => "The list holds {most_places} places, so this line can have at most {room}."
    :below_taken => "It can't have fewer places than you've already taken parts for."
    :changed => "This line has changed since you opened it, so nothing was saved. Cancel, and look at it again."
  }
}
