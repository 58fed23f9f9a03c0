// Technicians search the devices by their capabilities, with a filter that runs as SQL.
import error
import filters { Filter, Sort, Value }
import sql { Row }
import server/db { Page, Tx }
import server/db_query
import server/http
import server/owned
import server/verbs { Verbs }
import ./access { Technician }
import ./devices { Device, Kind }
import ./lists { OnlyQueryNamesOf }
import ./timing { Hertz }

pub fn add_routes(edit router: http.Router<Text>) {
  router.with(lists.taking_turns, group => group.read("GET /devices", list_devices))
}

data DevicesQuery is http.Query { filter: Text = "", search: Text? = none, sort: Text = "" }

fn list_devices(
  technician: Technician,
  _: OnlyQueryNamesOf<DevicesQuery, owned.Wanted<100>>,
  wanted: DevicesQuery,
  paging: owned.Wanted<100>,
) -> Page<Device> {
  lists.take_turn(() => db.snapshot(tx => {
    filter = combine(edit tx, technician, wanted.filter, wanted.search)
    query = matching(technician, filter, filters.parse_sort(wanted.sort))
    query.page_in<Device>(edit tx, paging.page())
  }))
}

// A request may have a filter, the name of one of the caller's saved searches, or both.
pub fn combine(edit tx: Tx, technician: Technician, filter: Str, saved_name: Str?) -> Filter {
  name = saved_name else return parse(filter)
  saved = tx.one<Text>(
    "select filter_text from {access.own_searches(technician)} where name = {name}"
  ) else fail error.not_found("you have no saved search of that name")
  :all_of([parse(saved), parse(filter)])
}

pub fn parse(filter: Str) -> Filter {
  if filter.is_blank() { filters.everything() } else { filters.parse(filter) }
}

// Each mention of `modes` may read every device's, which takes half a second in the largest venue.
const limits = db_query.Limits { max_relations: 20 }

// Fails with 400 if the filter or the order doesn't fit a device's fields, or would cost too much.
// Only the first fault is reported, so callers would notice if these steps changed places.
pub fn matching(technician: Technician, filter: Filter, sort: [Sort] = []) -> db_query.Query {
  // A misspelt kind is a fault whatever else the filter has, so this needs no query.
  check_kinds(filter)
  query = db_query.build("devices", filter, sort, name => table_for(technician, name), limits)

  // This blames `modes`, so it waits until `build` has refused any other relation, as in
  // `a.b.c = 1`.
  check_modes_not_nested(filter)
  query
}

// A test against any other text would quietly pass no device, or every one.
fn check_kinds(filter: Filter) {
  if has_unknown_kind(filter) { fail error.bad_request(`kind must be "source" or "monitor"`) }
}

// A Filter has no case for `!=` or `not in`. They're parsed as `:none_of` around an `:equal` or a
// `:one_of`, so this finds them too. `depth` is how many relations the filter is inside.
fn has_unknown_kind(filter: Filter, depth: Size = 0) -> Bool {
  kind = filters.Name { text: "kind", levels_up: depth }
  match filter {
    :all_of(parts) | :any_of(parts) | :none_of(parts) => {
      parts.any(each => has_unknown_kind(each, depth))
    }
    :exists(_, inner) => has_unknown_kind(inner, depth + 1)
    :compare(:field(name), :equal, :value(value))
        | :compare(:value(value), :equal, :field(name)) => {
      name == kind and is_unknown_kind(value)
    }
    :one_of(:field(name), values) => name == kind and values.any(value => is_unknown_kind(value))
    :compare(_, _, _) | :one_of(_, _) | :is_null(_) => false
  }
}

fn is_unknown_kind(value: Value) -> Bool { value is :text(text) and Kind.from_name(text) is none }

// A mention of `modes` inside another is run again for each mode, so their costs multiply.
fn check_modes_not_nested(filter: Filter) {
  if relation_depth(filter) > 1 {
    fail error.bad_request(
      "modes can't be compared with each other. To test one, write modes.any(width < height)"
    )
  }
}

fn relation_depth(filter: Filter) -> Int {
  match filter {
    :all_of(parts) | :any_of(parts) | :none_of(parts) => {
      parts.map(each => relation_depth(each)).max() else 0
    }
    :exists(_, inner) => 1 + relation_depth(inner)
    :compare(_, _, _) | :one_of(_, _) | :is_null(_) => 0
  }
}

data DeviceMode is Row { device_id: Int, width: Int, height: Int, refresh_hz: Hertz }

fn device_modes(technician: Technician) -> sql.Rows<DeviceMode> {
  """
    select device_id, width, height, refresh_hz
    from {access.capability_sets(technician)},
      jsonb_to_recordset(modes) as mode (width bigint, height bigint, refresh_hz numeric)
    """
}

fn table_for(technician: Technician, name: Str) -> db_query.Table {
  from constants

  match name {
    "devices" => db_query.table(
      devices.all(technician),
      fields: [
        db_query.column("id", :int),
        db_query.column("name", :text),
        db_query.column("kind", :text),
        db_query.column("accepts_reduced_blanking", :bool),
        db_query.column("max_pixel_clock_khz", :int),
        db_query.column("registered_at", :time),
      ],
      rule: filters.everything(),
      relations: [db_query.relation("modes", "id", "modes", "device_id")],
    )
    "modes" => db_query.table(
      device_modes(technician),
      fields: [
        db_query.column("device_id", :int),
        db_query.column("width", :int),
        db_query.column("height", :int),
        db_query.column("refresh_hz", :decimal),
      ],
      rule: filters.everything(),
      key: ["device_id", "width", "height", "refresh_hz"],
    )
    else => panic("every relation leads to one of these tables")
  }
}
