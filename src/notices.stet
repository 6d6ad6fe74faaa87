// Works out which stops are missed, by which routes, and where their passengers should go.
import ./plans { TripPlan }
import ./routes { Call, Network, StopId }

// One bus that won't come. `route` is what its blind shows, as in "7 to Hospital".
pub data Miss { route: Text, due: Int, is_cancelled: Bool, instead: Instead? }

// The nearest other stop at which that same bus does call. If the bus will have left it for good by
// the time that it was due at the missed stop, `leaves_earlier` is by how many seconds, or else 0.
pub data Instead { stop: StopId, is_last_call: Bool, leaves_earlier: Int }

// Each stop that's missed has a notice, which is the list of the buses that miss it.
pub type Notices = Map<StopId, List<Miss>>

// What a notice has to report, worded from the passenger's side.
pub spec fn is_missed_by(plan: TripPlan, stop: StopId, route: Text, network: Network) -> Bool {
  network.routes.get(Int(plan.trip.route)) is some(its_route)
    and its_route.title() == route
    and any call in its_route.calls { call.stop == stop and not plan.makes(call) }
}

// The miss is one of this trip's, at the time that it's due, and sends people to the right place.
spec fn reports(miss: Miss, stop: StopId, plan: TripPlan, network: Network) -> Bool {
  network.routes.get(Int(plan.trip.route)) is some(route)
    and route.title() == miss.route
    and (any call in route.calls {
      call.stop == stop and not plan.makes(call) and miss.due == plan.trip.departs + call.due
    })
    and miss.is_cancelled == (plan.outcome is :cancelled)
    and if miss.instead is some(instead) {
      is_nearest_served(instead.stop, stop, route.calls, plan, network)
        and is_in_time(
          instead.leaves_earlier,
          instead.stop,
          miss.due - plan.trip.departs,
          route.calls.filter(call => plan.makes(call)),
        )
    } else {
      every call in route.calls { call.stop == stop or not plan.makes(call) }
    }
}

spec fn is_nearest_served(
  nearest: StopId,
  missed: StopId,
  calls: [Call],
  plan: TripPlan,
  network: Network,
) -> Bool {
  nearest != missed
    and (any call in calls { call.stop == nearest and plan.makes(call) })
    and every call in calls {
      call.stop == missed
        or not plan.makes(call)
        or squared_gap(network, missed, nearest) <= squared_gap(network, missed, call.stop)
    }
}

// Someone who gets to this stop `earlier` than `due` can board the bus, unless it only ends its
// trip there. Nobody is sent sooner than they need be.
spec fn is_in_time(earlier: Int, stop: StopId, due: Int, made: [Call]) -> Bool {
  if earlier == 0 {
    (any call in made { boards_at(stop, call, made) and call.due >= due })
      or every call in made { not boards_at(stop, call, made) }
  } else {
    earlier > 0
      and (any call in made { boards_at(stop, call, made) and call.due == due - earlier })
      and every call in made {
        not (boards_at(stop, call, made) and call.due > due - earlier)
      }
  }
}

spec fn boards_at(stop: StopId, call: Call, made: [Call]) -> Bool {
  call.stop == stop and made.last() != call
}

spec fn squared_gap(network: Network, a: StopId, b: StopId) -> Int {
  from = network.stops.get(Int(a)) else return 0
  to = network.stops.get(Int(b)) else return 0
  (east, north) = (to.point.east - from.point.east, to.point.north - from.point.north)
  east * east + north * north
}

spec fn names(notices: Notices, stop: StopId, route: Text) -> Bool {
  notices.get(stop) is some(notice) and any miss in notice { miss.route == route }
}

spec fn lists(notices: Notices, stop: StopId, route: Text, due: Int) -> Bool {
  notices.get(stop) is some(notice)
    and any miss in notice { miss.route == route and miss.due == due }
}

// A notice ends by promising that any other bus will call, so it has to list every one that won't.
spec fn warns_of(notices: Notices, plan: TripPlan, network: Network) -> Bool {
  network.routes.get(Int(plan.trip.route)) is some(route) and every call in route.calls {
    plan.makes(call) or lists(notices, call.stop, route.title(), plan.trip.departs + call.due)
  }
}

spec fn keeps_all(before: Notices, after: Notices) -> Bool {
  every stop, notice in before {
    every miss in notice { holds(after, stop, miss) }
  }
}

spec fn holds(notices: Notices, stop: StopId, miss: Miss) -> Bool {
  notices.get(stop) is some(notice) and notice.has(miss)
}

pub fn by_stop(network: Network, plans: [TripPlan]) -> Notices {
  claim every stop: StopId, route: Text {
    names(result, stop, route) == plans.any(plan => is_missed_by(plan, stop, route, network))
  }

  claim every stop, notice in result {
    every miss in notice {
      any plan in plans { reports(miss, stop, plan, network) }
    }
  }

  claim every plan in plans { warns_of(result, plan, network) }

  var notices = Map<StopId, List<Miss>>()
  for plan in plans { add_trip(edit notices, network, plan) }

  notices
}

fn add_trip(edit notices: Notices, network: Network, plan: TripPlan) {
  claim every stop: StopId, route: Text {
    names(notices, stop, route)
      == (names(old notices, stop, route) or is_missed_by(plan, stop, route, network))
  }

  claim every stop, notice in notices {
    every miss in notice {
      holds(old notices, stop, miss) or reports(miss, stop, plan, network)
    }
  }

  claim warns_of(notices, plan, network) and keeps_all(old notices, notices)

  its_route = network.routes[plan.trip.route]
  made = its_route.calls.filter(call => plan.makes(call))
  for at, call in its_route.calls {
    invariant every stop: StopId, route: Text {
      names(notices, stop, route)
        == (names(old notices, stop, route)
          or (its_route.title() == route
            and its_route.calls[..at].any(done => done.stop == stop and not plan.makes(done))))
    }

    if plan.makes(call) { continue }
    instead = nearest_other(network, call.stop, made).map(nearest => Instead {
      stop: nearest,
      is_last_call: made.all(other => other.stop != nearest or made.last() == other),
      leaves_earlier: time_since_leaving(nearest, call.due, made),
    })

    add_miss(edit notices, call.stop, Miss {
      route: its_route.title(),
      due: plan.trip.departs + call.due,
      is_cancelled: plan.outcome is :cancelled,
      instead,
    })
  }
}

fn add_miss(edit notices: Notices, missed: StopId, miss: Miss) {
  claim every stop: StopId, route: Text {
    names(notices, stop, route)
      == (names(old notices, stop, route) or (stop == missed and route == miss.route))
  }

  claim every stop, notice in notices {
    every listed in notice {
      holds(old notices, stop, listed) or (stop == missed and listed == miss)
    }
  }

  claim holds(notices, missed, miss) and keeps_all(old notices, notices)

  notices.get_or_insert(missed, []).push(miss)
}

fn nearest_other(network: Network, missed: StopId, made: [Call]) -> StopId? {
  claim (result is not none) == made.any(call => call.stop != missed)
  claim if result is some(nearest) {
    nearest != missed and made.any(call => call.stop == nearest) and every call in made {
      call.stop == missed
        or squared_gap(network, missed, nearest) <= squared_gap(network, missed, call.stop)
    }
  }

  made
    .filter(call => call.stop != missed)
    .min_by(call => squared_metres(network, missed, call.stop))?.stop
}

fn time_since_leaving(stop: StopId, due: Int, made: [Call]) -> Int {
  claim is_in_time(result, stop, due, made)

  latest = made.filter(call => call.stop == stop and made.last() != call).max_by(call => call.due)
    else return 0
  max(due - latest.due, 0)
}

fn squared_metres(network: Network, a: StopId, b: StopId) -> Size {
  claim result == squared_gap(network, a, b)

  network.stops[a].point.squared_metres_to(network.stops[b].point)
}
