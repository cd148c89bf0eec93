// A request as it's typed into the form.
import ../notation/decimals
import ../notation/markings
import ../notation/quantities
import ../notation/spellings { spells }
import ../rules/judge { Limits, PartCount, Request }
import ../rules/space { Space }
import ../rules/units { Amount, Kind, Microns }

pub data Query {
  kind: Kind,
  value: Text,
  error: Text,
  volts: Text,
  length: Text,
  width: Text,
  height: Text,
  parts: PartCount,
}

// This is none while any field can't be read, so a mistyped limit is never taken as no limit.
pub fn Query.request(self) -> Request? {
  claim if result is some(request) {
    (request.space.length is not none or @length.is_blank())
      and (request.space.width is not none or @width.is_blank())
      and (request.space.height is not none or @height.is_blank())
  }

  Request(@kind, (try markings.read(@value, @kind)).amount, try @limits())
}

// The search and a line's form both read their limits by this.
pub fn Query.limits(self) -> Limits? {
  claim if result is some(limits) {
    (limits.space.length is not none or @length.is_blank())
      and (limits.space.width is not none or @width.is_blank())
      and (limits.space.height is not none or @height.is_blank())
  }

  if not [@length, @width, @height].all(side => is_side(side)) { return none }

  Limits {
    error: try quantities.read_error(@error),
    voltage: try quantities.read_voltage(@volts),
    space: Space {
      length: quantities.read_length(@length),
      width: quantities.read_length(@width),
      height: quantities.read_length(@height),
    },
    max_parts: @parts,
  }
}

// The fields that ask for a request again.
pub fn Query.of(request: Request) -> Query {
  Query {
    kind: request.kind,
    value: quantities.amount_text(request.kind, request.amount),
    error: quantities.typed_error(request.error),
    volts: decimals.write(request.voltage, 3),
    length: typed_side(request.space.length),
    width: typed_side(request.space.width),
    height: typed_side(request.space.height),
    parts: request.max_parts,
  }
}

fn typed_side(side: Microns?) -> Text { quantities.millimeters_text(side else return "") }

// Two spellings of one value make the same request, which is all that a search is told.
pub proof fn spelling_makes_no_difference(query: Query, other: Text, amount: Amount) {
  require spells(query.value, query.kind, amount) and spells(other, query.kind, amount)
  claim if query.request() returns one and Query { ..query, value: other }.request() returns two {
    one == two
  }

  claim if query.request() returns some(request) {
    request.kind == query.kind and request.amount == amount
  }
}

// A side of the gap can be left blank.
pub fn is_side(text: Str) -> Bool { text.is_blank() or quantities.read_length(text) is not none }
