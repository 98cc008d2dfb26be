// Why a route is settled by the points, and stays good while it's held.
part of signal_box

// From one place, two roads are the same as far as they both go.
proof fn roads_agree(track: Track, levers: Levers, start: Train, a: [Text], b: [Text], count: Int) {
  require rules.is_road(track, levers, start, a) and rules.is_road(track, levers, start, b)
  require 0 <= count <= min(a.size, b.size)
  claim every i in 0..count { a[i] == b[i] }

  if count > 0 { roads_agree(track, levers, start, a, b, count - 1) }
}

// So there's only one route.
pub proof fn routes_agree(track: Track, levers: Levers, start: Train, a: [Text], b: [Text]) {
  require rules.is_route(track, levers, start, a) and rules.is_route(track, levers, start, b)
  claim a == b

  roads_agree(track, levers, start, a, b, min(a.size, b.size))
}

// A route that's clear this far is only clear if there's a clear way on.
proof fn route_goes_on(box: SignalBox, name: Str, start: Train, passed: [Text]) {
  require rules.is_clear_so_far(box, name, start, passed)
  claim every route: List<Text> {
    if rules.is_clear_route(box, name, start, route) {
      route.size > passed.size
        and rails_join(
          box.frame.track,
          rules.reached(start, passed, passed.size),
          start.heading,
          route[passed.size],
          box.levers,
        )
        and rules.is_clear(box, name, route[passed.size])
    }
  } by {
    roads_agree(box.frame.track, box.levers, start, passed, route, min(passed.size, route.size))
  }
}

// Only one section leads into another, so a road from a signal meets that signal again before it
// comes to any section twice.
proof fn road_never_repeats(track: Track, levers: Levers, start: Train, passed: [Text], next: Str) {
  require joins_both_ways(track) and is_signalled(track, start.section, start.heading)
  require rules.is_road(track, levers, start, passed)
  require every i in 0..passed.size {
    every j in 0..i { passed[i] != passed[j] }
  }

  require not (passed.last() is some(last) and is_signalled(track, last, start.heading))
  require rails_join(track, rules.reached(start, passed, passed.size), start.heading, next, levers)
  claim not passed.has(next)

  only_one_way_in(track, start.heading, next, levers)
}

// Once a train is in a route's first section, any others are a route from there, and no other train
// has a claim on them.
proof fn rest_is_a_clear_route(box: SignalBox, name: Str, start: Train, route: [Text]) {
  require rules.is_clear_route(box, name, start, route)
  claim rails_join(box.frame.track, start.section, start.heading, route[0], box.levers)
  claim if route.size > 1 {
    not is_signalled(box.frame.track, route[0], start.heading)
      and rules.is_route(
        box.frame.track,
        box.levers,
        Train { ..start, section: route[0] },
        route[1..],
      )
  }

  claim every other_name, other in box.trains {
    other_name == name or not route[1..].has(other.section)
  }

  claim every other_name, other in box.routes {
    other_name == name
      or (not ahead(other).has(route[0])
        and (every section in route[1..] { not ahead(other).has(section) })
        and every section in ahead(other) { not route[1..].has(section) })
  }
}

proof fn one_fewer_to_visit(all: [Text], before: Set<Text>, after: Set<Text>, added: Text) {
  require all.has(added) and not before.has(added) and after.has(added)
  require every section in before { after.has(section) }
  claim all.count(section => not after.has(section)) < all.count(section => not before.has(section))
}

// Only this module can make a box, so a proof elsewhere asks here for one with other levers.
pub spec fn with_levers(box: SignalBox, levers: Levers) -> SignalBox {
  require every lever in levers.reversed { box.frame.labels.has(lever) }
  require every lock in box.frame.locks { not is_broken(lock, levers) }
  require every name, route in box.routes {
    rules.is_route(box.frame.track, levers, box.trains[name], ahead(route))
  }

  SignalBox { ..box, levers }
}
