import ./negotiation { offering }
import ./timing { mode }

fn feed_of(source_id: Int, monitors: Outputs) -> Feed {
  Feed { id: 1, patch: Patch { name: "Hall", source_id, monitors: json.AsText(monitors) } }
}

fn sets_of(ids: [Int]) -> Sets {
  Map.of(ids, id => (id, Frozen.of(offering([mode(1920, 1080, 60)], 165_000))))
}

test "a feed shows what was saved, with a result for each monitor and for them all" {
  hall =
    feed_of(1, [Output { monitor_id: 3 }, Output { monitor_id: 2, max_pixel_clock_khz: 100_000 }])
  too_slow = `{"outcome":"no_mode","reason":"over_ceiling",`
    + `"source_max_pixel_clock_khz":165000,"monitor_max_pixel_clock_khz":100000}`
  expect json.encode(hall.show(sets_of([1, 2, 3])))
    == `{"id":1,"name":"Hall","source_id":1,"max_pixel_clock_khz":null,"monitors":[`
      + `{"monitor_id":3,"max_pixel_clock_khz":null,"alone":`
      + `{"outcome":"agreed","mode":{"width":1920,"height":1080,"refresh_hz":60.000},`
      + `"blanking":"standard","pixel_clock_khz":148500}},`
      + `{"monitor_id":2,"max_pixel_clock_khz":100000,"alone":`
      + too_slow
      + `}],"result":`
      + too_slow
      + "}"
}

fn waiting_for(device_ids: List<Int>) -> FeedResult { :not_registered(Unregistered { device_ids }) }

test "the devices that haven't registered are named in order, the source among them" {
  hall = feed_of(5, [Output { monitor_id: 9 }, Output { monitor_id: 7 }, Output { monitor_id: 2 }])
  shown = hall.show(sets_of([7]))
  expect shown.result == waiting_for([2, 5, 9])
  expect shown.monitors.map(output => output.alone)
    == [waiting_for([5, 9]), waiting_for([5]), waiting_for([2, 5])]
}
