// A route is an order of stops. This file finds out which routes stay balanced.
import ./herd { Island }
import ./load { Load }

// This says what a safe route is. The load is balanced at takeoff and after every stop, somebody
// gets off at each stop, and nobody is left at the end.
pub spec fn is_safe_route(load: Load, route: [Island], limit: Int) -> Bool {
  if not load.is_balanced(limit) { return false }
  first = route.first() else return load.is_empty()
  load.has_stop(first) and is_safe_route(load.after_stop(first), route[1..], limit)
}

// The route has each passenger's island once, and no other stop.
pub spec fn is_route_for(load: Load, route: [Island]) -> Bool {
  every island: Island {
    route.count_of(island) == if load.has_stop(island) { 1 } else { 0 }
  }
}

pub proof fn rest_is_a_route(load: Load, route: [Island]) {
  require is_route_for(load, route) and route.size > 0
  claim is_route_for(load.after_stop(route[0]), route[1..])
}

// Tries every order of the stops, of which there are 24 at most.
pub fn find_safe_route(load: Load, limit: Int) -> List<Island>? {
  decreases load.count()
  claim if result is some(route) { is_safe_route(load, route, limit) }
  claim if result is none {
    every route: List<Island> { not is_safe_route(load, route, limit) }
  }

  if not load.is_balanced(limit) { return none }
  if load.is_empty() { return [] }
  for island in Island.all {
    prove if load.has_stop(island) { load.after_stop(island).count() < load.count() }
    if load.has_stop(island) and find_safe_route(load.after_stop(island), limit) is some(rest) {
      return [island] + rest
    }
  }

  none
}

// How many of a route's stops the bird gets to before she tips.
pub fn stops_reached(load: Load, route: [Island], limit: Int) -> Int {
  claim 0 <= result <= route.size
  claim if is_safe_route(load, route, limit) { result == route.size }
  claim if result == route.size and is_route_for(load, route) and limit >= 0 {
    is_safe_route(load, route, limit)
  }

  first = route.first() else return 0
  if not load.is_balanced(limit) { return 0 }
  1 + stops_reached(load.after_stop(first), route[1..], limit)
}

pub data Stop { key island: Island, arriving: Load, leaving: Load, is_reached: Bool }

// What each stop of a route would do to the load, including those that come after she has tipped.
pub fn forecast(load: Load, route: [Island], limit: Int) -> List<Stop> {
  claim result.size == route.size
  claim every at in 0..route.size {
    result[at].island == route[at]
      and result[at].arriving == (if at == 0 { load } else { result[at - 1].leaving })
      and result[at].leaving == result[at].arriving.after_stop(route[at])
      and result[at].is_reached == (at < stops_reached(load, route, limit))
  }

  // A stop is reached exactly when she's balanced on every leg up to it.
  claim every at in 0..route.size {
    result[at].is_reached
      == ((at == 0 or result[at - 1].is_reached) and result[at].arriving.is_balanced(limit))
  }

  reached = stops_reached(load, route, limit)
  var stops = List<Stop>()
  for at, island in route {
    invariant if at <= reached {
      reached
        == at
          + stops_reached(if at == 0 { load } else { stops[at - 1].leaving }, route[at..], limit)
    }

    arriving = stops.last()?.leaving else load
    stops.push(Stop {
      island,
      arriving,
      leaving: arriving.after_stop(island),
      is_reached: at < reached,
    })
  }

  stops
}
