// The search screen: a request, and what the drawers can make of it.
import ../inventory/store
import ../rules/judge { PartCount }
import ../rules/search { search }
import ../rules/units { Kind }
import ./limits
import ./query { Query }
import ./shortlist { Shortlist }
import ./value_field { ValueField }

pub view Finder(
  edit kind: Kind,
  edit wanted: Text,
  edit error: Text,
  edit volts: Text,
  edit length: Text,
  edit width: Text,
  edit height: Text,
  edit parts: PartCount,
) {
  live request = Query {
    kind: @kind,
    value: @wanted,
    error: @error,
    volts: @volts,
    length: @length,
    width: @width,
    height: @height,
    parts: @parts,
  }.request()

  live matches = if @request is some(request) {
    search(request, store.owned, shortlist.longest)
  } else {
    []
  }

  <section class="request" aria-label="What you need">
    <ValueField kind={edit @kind} text={edit @wanted} error={edit @error}/>
    <div class="limits">
      <limits.ErrorField text={edit @error}/>
      <limits.VoltageField text={edit @volts}/>
      <limits.PartsField most={edit @parts}/>
      <limits.GapField length={edit @length} width={edit @width} height={edit @height}/>
    </div>
  </section>
  <div class="bench">
    <section class="results" aria-label="Shortlist">
      if @request is some(request) {
        <Shortlist matches={@matches} request={request}/>
      } else {
        <p class="empty">"The shortlist will show once every field above can be read."</p>
      }
    </section>
  </div>
}
