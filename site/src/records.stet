// Each line's best journey, kept in the browser.
import json { Json }
import storage
import ./rules/best { Best, better_of }
import ./rules/lines { Route }

// These are keyed by the route's name.
data Records { lines: Map<Text, Best> = Map() }
Records is Json

live saved = storage.slot("records", Records {})

pub fn best_on(route: Route) -> Best? { @saved.value.lines.get(route.name) }

pub fn enter(route: Route, latest: Best) {
  @saved.change(it => it.lines[route.name] = better_of(it.lines.get(route.name), latest))
}

pub fn first_undriven() -> Route? { Route.all.first_where(route => best_on(route) is none) }
