import ./samples { march_in_france }

// Whether the filter has a line for March 2026 in France.
fn has_march(filter: Str) -> Bool { json.decode<Filter>(filter).has_line(march_in_france()) }

test has_march {
  `{}`                                => true
  `{"territories":{"only":["FR"]}}`   => true
  `{"territories":{"except":["FR"]}}` => false
  `{"first_day":"2026-03-31","last_day":"2026-03-31"}` => true
  `{"first_day":"2026-04-01"}`        => false
  `{"last_day":"2026-03-30"}`         => false
  `{"first_day":"2026-03-31","last_day":"2026-03-01"}` => false
}
