// The search screen: a request, and what the drawers can make of it.
import icons { Icon }
import ../inventory/store
import ../notation/quantities { unbroken }
import ../repair/line_form { LineForm }
import ../rules/judge { Arrangement, PartCount, Request }
import ../rules/units { Kind }
import ./advice { Obstacle }
import ./figures { formula }
import ./limits
import ./query { Query }
import ./searching { searching }
import ./shortlist { Shortlist }
import ./value_field { ValueField }
import ./wall { Wall }

pub view Finder(
  edit kind: Kind,
  edit wanted: Text,
  edit error: Text,
  edit volts: Text,
  edit length: Text,
  edit width: Text,
  edit height: Text,
  edit parts: PartCount,
) {
  live request = Query {
    kind: @kind,
    value: @wanted,
    error: @error,
    volts: @volts,
    length: @length,
    width: @width,
    height: @height,
    parts: @parts,
  }.request()

  live search = searching(@request)
  live matches = @search.current?.matches else []

  // The cabinet follows the match that was last pointed at, for as long as that's on the list.
  var pointed: Arrangement? = none
  live featured = if @matches.any(found => found.arrangement == @pointed) {
    @pointed
  } else {
    @matches.first()?.arrangement
  }

  var adding: Request? = none

  fn ease(obstacle: Obstacle) {
    match obstacle {
      :error(error) => @error = quantities.typed_error(error)
      :parts => @parts = 3
      :space => (@length, @width, @height) = ("", "", "")
      :voltage => {}
    }
  }

  <section class="request" aria-label="What you need">
    <ValueField kind={edit @kind} text={edit @wanted} error={edit @error}/>
    <div class="limits">
      <limits.ErrorField text={edit @error}/>
      <limits.VoltageField text={edit @volts}/>
      <limits.PartsField most={edit @parts}/>
      <limits.GapField length={edit @length} width={edit @width} height={edit @height}/>
      <p class="muted">
        "The error can differ each way, as in " <span class="example">"+80/-20"</span> ". "
        match @kind {
          :resistor => "Give the most that the voltage can be. It decides how hot each resistor gets."
          :capacitor => "Give the most that the voltage can be. Each capacitor has to stand all of it, even in a row."
        }
      </p>
      <button
        type="button"
        class="add-line"
        disabled={@request is none}
        on.click={@adding = @request}
      >
        <Icon name={icons.list_plus}/>"Add to repair list"
      </button>
    </div>
  </section>
  if @adding is some(adding) { <LineForm request={adding} on.close={@adding = none}/> }
  <div class="bench">
    <section class="results" aria-label="Shortlist">
      if @request is some(request) {
        <Shortlist
          key={request}
          found={@search.current}
          request={request}
          featured={@featured}
          on.point={@pointed = value}
          on.ease={ease(value)}
        />
      } else {
        <p class="empty">"The shortlist will show once every field above can be read."</p>
      }
    </section>
    if store.owned.drawers.size > 0 {
      <aside>
        <h2>"Drawers to open"</h2>
        <p class="muted">
          if @featured is some(featured) { "For {unbroken(formula(featured))}" } else { "None yet" }
        </p>
        <Wall cabinet={store.owned} picks={@featured?.picks else []}/>
      </aside>
    }
  </div>
}
