// A source and a monitor, with what they'd agree on if they were patched together.
must not panic

import json { Json }
import ./negotiation { Capabilities, Outcome }

pub data Label { id: Int, name: Text }

// A device that has registered.
pub data Side { label: Label, capabilities: Capabilities }

pub data Pairing is Json { source: Label, monitor: Label, result: Outcome }

pub fn pair(source: Side, monitor: Side) -> Pairing {
  Pairing {
    source: source.label,
    monitor: monitor.label,
    result: negotiation.negotiate(source.capabilities, monitor.capabilities),
  }
}
