// A source and a monitor, with what they'd agree on if they were patched together.
must not panic

import json { Json }
import ./negotiation { Capabilities, Outcome }
import ./timing { Mode }

pub data Label { id: Int, name: Text }

// A device that has registered.
pub data Side { label: Label, capabilities: Capabilities }

pub data Pairing is Json { source: Label, monitor: Label, result: Outcome }

pub fn pair(source: Side, monitor: Side) -> Pairing {
  Pairing {
    source: source.label,
    monitor: monitor.label,
    result: negotiation.negotiate(source.capabilities, monitor.capabilities),
  }
}

// Modes are ranked as they are when one is chosen. A pairing with no mode is below every target.
fn Pairing.is_below(self, target: Mode) -> Bool {
  claim result
    == not (@result is :agreed(signal)
      and signal.mode.width * signal.mode.height >= target.width * target.height
      and (signal.mode.width * signal.mode.height > target.width * target.height
        or signal.mode.refresh_hz >= target.refresh_hz))

  :agreed(signal) = @result else return true
  (signal.mode.area(), signal.mode.refresh_hz.units) < (target.area(), target.refresh_hz.units)
}

// A place in the list of all pairings, which is in order of source and then of monitor.
pub data Position { source_id: Int, monitor_id: Int }
pub Position is Ordered

pub fn position(source: Label, monitor: Label) -> Position {
  Position { source_id: source.id, monitor_id: monitor.id }
}

// Returns the first `limit` pairings past `after` that are below the target, if there is one. Both
// lists have to be in order of id.
pub fn survey(
  sources: [Side],
  monitors: [Side],
  target: Mode?,
  after: Position,
  limit: Size,
) -> List<Pairing> {
  var found = List<Pairing>()
  for source in sources {
    for monitor in monitors {
      if found.size == limit { return found }
      if position(source.label, monitor.label) <= after { continue }
      pairing = pair(source, monitor)
      if target is some(mode) and not pairing.is_below(mode) { continue }
      found.push(pairing)
    }
  }

  found
}
