import icons { Icon }
import widgets/tabs
import widgets/toasts
import widgets/tooltips
import ./finder/finder { Finder }
import ./finder/query { Query }
import ./inventory/drawers { Drawers }
import ./inventory/notices { DamageNotice, SampleNotice }
import ./inventory/question { ImportQuestion }
import ./inventory/store
import ./repair/list { RepairList }
import ./rules/judge { PartCount }
import ./rules/units { Kind }

// An import stores nothing but the very drawers that it asked about, and only after a yes.
claim before store.replace_all(drawers, _) {
  any question.ask(asked) returned true { drawers == asked.drawers() }
}

table Screen | title: Str {
  find       | "Find a value"
  drawers    | "Your drawers"
  repair     | "Repair list"
}

// The request is in the address, so it outlasts a reload and can be bookmarked.
view Page(
  edit show: Screen = :find,
  edit kind: Kind = :resistor,
  edit wanted: Text = "4k7",
  edit error: Text = "2",
  edit volts: Text = "5",
  edit length: Text = "",
  edit width: Text = "",
  edit height: Text = "",
  edit parts: PartCount = 3,
) at "/" {
  fn open_in_search(query: Query) {
    (@kind, @wanted, @error, @volts) = (query.kind, query.value, query.error, query.volts)
    (@length, @width, @height, @parts) = (query.length, query.width, query.height, query.parts)
    @show = :find
  }

  <title>"Parts Drawer Search"</title>
  <header class="masthead">
    <hgroup>
      <h1><Icon name={icons.circuit_board}/>"Parts Drawer Search"</h1>
      <p>"Make the value you need from the parts you have."</p>
    </hgroup>
    <tabs.Tabs
      id="screens"
      aria-label="Screens"
      items={Screen.all}
      selected={@show}
      on.select={@show = value}
    >
      view label(screen) { {screen.title} }
    </tabs.Tabs>
    // After another tab's change it can still be pressed, to say why it does nothing.
    <button
      type="button"
      class="ghost"
      aria-label="Undo the last change"
      disabled={not store.can_undo and not store.is_overtaken}
      aria-disabled={not store.can_undo}
      on.click={store.undo_last()}
    >
      <Icon name={icons.undo_2}/><span class="wide-only">"Undo"</span>
    </button>
  </header>
  <main>
    <DamageNotice/>
    <SampleNotice on.start={@show = :drawers}/>
    <tabs.Panel id="screens">
      match @show {
        :find => <Finder
          kind={edit @kind}
          wanted={edit @wanted}
          error={edit @error}
          volts={edit @volts}
          length={edit @length}
          width={edit @width}
          height={edit @height}
          parts={edit @parts}
        />
        :drawers => <Drawers/>
        :repair => <RepairList on.open={open_in_search(Query.of(value))}/>
      }
    </tabs.Panel>
  </main>
  <ImportQuestion/>
  <toasts.ToastList/>
  <tooltips.Tooltips/>
}
