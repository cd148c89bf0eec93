// The screen that shows the repair list.
import icons { Icon }
import ../inventory/store
import ../planner/plan { Share }
import ../rules/judge { Request }
import ../rules/repair { Line }
import ./line_form { LineForm }
import ./place { EmptyPlace, FilledPlace }
import ./planning { planning }
import ./summary { Summary }
import ./words

pub view RepairList(on.open: Request) {
  var opened: Line? = none
  live planner = planning()

  if store.repair_list.lines.is_empty() {
    <p class="empty">
      "Your repair list is empty. Search for each value that the board needs, and press “Add to repair list”."
    </p>
  } else {
    <div class="repair">
      <Summary list={store.repair_list} planned={@planner.current}/>
      <div class="lines">
        for at, line in store.repair_list.lines {
          <LineCard
            line={line}
            number={at + 1}
            share={@planner.current?.share_for(line.id)}
            on.edit={@opened = line}
            on.open={on.open(line.request)}
          />
        }
        <button type="button" class="ghost" on.click={store.clear_list()}>
          <Icon name={icons.list_x}/>"Clear the list"
        </button>
      </div>
    </div>
  }
  if @opened is some(line) {
    <LineForm key={line.id} request={line.request} opened={line} on.close={@opened = none}/>
  }
}

// `share` is none while the plan is being worked out.
view LineCard(line: Line, number: Int, share: Share?, on.edit, on.open) {
  <section class="line" aria-label={words.title_of(line)}>
    <header>
      <hgroup>
        <h3>{words.title_of(line)}</h3>
        <p>"{line.places.with_noun("place")}, {words.limits_of(line.request)}"</p>
      </hgroup>
      <LineButton
        aria-label="Edit line {number}"
        data-tip="Change its name, places or limits"
        on.click={on.edit()}
      >
        <Icon name={icons.pencil}/>
      </LineButton>
      <LineButton
        aria-label="Open line {number} in the search"
        data-tip="Open in the search"
        on.click={on.open()}
      >
        <Icon name={icons.search}/>
      </LineButton>
      <LineButton
        aria-label="Remove line {number}"
        data-tip="Remove"
        on.click={store.remove_line(line.id)}
      >
        <Icon name={icons.trash_2}/>
      </LineButton>
    </header>
    <ol>
      for at, taken in line.taken key at {
        <FilledPlace
          number={at + 1}
          arrangement={taken.arrangement}
          labels={taken.labels}
          request={line.request}
          is_taken={true}
        />
      }
      if share is some(planned) {
        for at, found in planned.filled key at {
          <FilledPlace
            number={line.taken.size + at + 1}
            arrangement={found.arrangement}
            labels={store.owned.labels(found.arrangement.picks)}
            request={line.request}
          />
        }
        for at in line.places - planned.empty()..line.places {
          <EmptyPlace number={at + 1} is_hopeless={planned.is_hopeless}/>
        }
      }
    </ol>
  </section>
}

view LineButton(children: view(), ...button) {
  <button type="button" class="ghost icon small" ...>children()</button>
}
