test "every code is listed once, and reads back" {
  expect codes.size == count and positions.size == count
  expect codes.all(code => Territory.read(code) is some(territory) and "{territory}" == code)
}

test "an unknown code is refused" { expect Territory.read(each("UK", "us", "USA", "")) is none }

fn covers(region: Str, code: Str) -> Bool {
  json.decode<Region>(region).covers(Territory.read(code) else panic("that's a code"))
}

test covers {
  `"world"`, "JP"              => true
  `{"only":["US","CA"]}`, "CA" => true
  `{"only":["US","CA"]}`, "JP" => false
  `{"except":["US"]}`, "US"    => false
  `{"except":["US"]}`, "JP"    => true
}
