import ./days { Period }
import ./samples { country, day_of }

// Whether the scope has a line of the song "blue" for March 2026 in France.
fn has_march(scope: Str) -> Bool {
  period = Period { first: day_of("2026-03-01"), last: day_of("2026-03-31") }
  line = Line { territory: country("FR"), period, amount: 1, currency: "EUR" }
  json.decode<Scope>(scope).has("blue", line)
}

test has_march {
  `{}`                                => true
  `{"songs":["red","blue"]}`          => true
  `{"songs":["red"]}`                 => false
  `{"songs":[]}`                      => false
  `{"territories":{"only":["FR"]}}`   => true
  `{"territories":{"except":["FR"]}}` => false
  `{"first_day":"2026-03-01","last_day":"2026-03-31"}` => true
  `{"first_day":"2026-03-02"}`        => false
  `{"last_day":"2026-03-30"}`         => false
}
