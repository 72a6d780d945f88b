import ./samples { march_in_france }

// Whether the scope has a line of the song "blue" for March 2026 in France.
fn has_march(scope: Str) -> Bool { json.decode<Scope>(scope).has("blue", march_in_france()) }

test has_march {
  `{}`                                => true
  `{"songs":["red","blue"]}`          => true
  `{"songs":["red"]}`                 => false
  `{"songs":[]}`                      => false
  `{"territories":{"only":["FR"]}}`   => true
  `{"territories":{"except":["FR"]}}` => false
  `{"first_day":"2026-03-01","last_day":"2026-03-31"}` => true
  `{"first_day":"2026-03-02"}`        => false
  `{"last_day":"2026-03-30"}`         => false
}
