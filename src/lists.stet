// What the routes that return a list have in common.
import error
import format
import url
import server/http { InQuery, Query }
import server/slots
import ./timing { Hertz, Mode, Pixels }

// ## Query names
// The server library passes over a query name that a handler doesn't read. A list mustn't, since a
// misspelt name would give a page that looks right and isn't what was asked for. So one of these
// two goes before a list's other inputs.

// Refuses any query name that isn't read by one of these inputs.
pub type OnlyQueryNamesOf<First, Second = EmptyQuery> {}

// Refuses every query name.
pub type NoQueryNames = OnlyQueryNamesOf<EmptyQuery>

pub data EmptyQuery is Query {}

const names_in<Input: Query>: List<Str> = format.names_of<Input, InQuery>()

pub OnlyQueryNamesOf<First: Query, Second: Query> is http.Input {
  source = :query

  fn read(request: http.Request, _name: Str) -> OnlyQueryNamesOf<First, Second> {
    (_, query) = request.target().cut('?')
    for sent in url.parse_query(query else "") {
      if not names_in<First>.has(sent.name) and not names_in<Second>.has(sent.name) {
        fail error.with_field(error.bad_request("this list takes no such name"), sent.name)
      }
    }

    OnlyQueryNamesOf {}
  }
}

// ## Targets

pub fn check_target(below: Str?) -> Mode? {
  text = try below
  error.check_field("below", read_target(text), "must be like 3840x2160 or 3840x2160@60")
}

// Without a refresh it has the lowest, so that only the area counts.
fn read_target(text: Str) -> Mode? {
  (resolution, refresh) = text.cut('@')
  (width, height) = resolution.cut('x')
  Mode {
    width: try Pixels.of(try width.to_int()),
    height: try Pixels.of(try (try height).to_int()),
    refresh_hz: try Hertz.of(try timing.Thousandths.read(refresh else "1")),
  }
}

// ## Taking turns

// Half of the 16 database connections are left for registrations and other quick requests.
const max_at_once = 8
const max_at_once_per_technician = 3

// The limits for a route that calls `take_turn`, since turns already keep its work from crowding
// out the rest. The time covers the wait, and then the costliest search beside seven like it. With
// a `time_limit`, `cpu` isn't a total, but only limits each stretch between waits. `slow` wouldn't
// do, as it doesn't cover reading the rows.
pub const taking_turns: http.Options = http.Options { time_limit: 2m, cpu: 5s }

// In a large venue a search can hold a connection for seconds, and a page of pairings holds tens of
// megabytes. So begin the snapshot inside `work`, and a request that's waiting holds neither.
pub fn take_turn<R>(work: fn() -> R fails error.Error) -> R {
  slots.run_when_free(
    "searches",
    () => max_at_once,
    20s,
    max_per_tenant: max_at_once_per_technician,
    work,
  ) else fail error.new(429, "too many searches are running", code: "busy")
}
