import ./days { Period }
import ./samples { country, day_of }

// Whether the filter has a line for March 2026 in France.
fn has_march(filter: Str) -> Bool {
  period = Period { first: day_of("2026-03-01"), last: day_of("2026-03-31") }
  line = Line { territory: country("FR"), period, amount: 1, currency: "EUR" }
  json.decode<Filter>(filter).has_line(line)
}

test has_march {
  `{}`                                => true
  `{"territories":{"only":["FR"]}}`   => true
  `{"territories":{"except":["FR"]}}` => false
  `{"first_day":"2026-03-31","last_day":"2026-03-31"}` => true
  `{"first_day":"2026-04-01"}`        => false
  `{"last_day":"2026-03-30"}`         => false
  `{"first_day":"2026-03-31","last_day":"2026-03-01"}` => false
}
