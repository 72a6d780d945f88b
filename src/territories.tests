test "every code is listed once, in order, and reads back" {
  expect codes.size == count and positions.size == count and codes.is_sorted()
  expect codes.all(code => Territory.read(code) is some(territory) and "{territory}" == code)
}

test "an unknown code is refused" { expect Territory.read(each("UK", "us", "USA", "")) is none }

fn covers(region: Str, code: Str) -> Bool {
  json.decode<Region>(region).covers(Territory.read(code) else panic("that's a code"))
}

test covers {
  `"world"`, "JP"              => true
  `{"only":["US","CA"]}`, "CA" => true
  `{"only":["US","CA"]}`, "JP" => false
  `{"except":["US"]}`, "US"    => false
  `{"except":["US"]}`, "JP"    => true
}

fn rewritten(region: Str) -> Text {
  json.encode(Region.of(json.decode<Region>(region).coverage()))
}

test rewritten {
  `"world"`                     => `"world"`
  `{"only":["US","CA","US"]}`   => `{"only":["CA","US"]}`
  `{"except":["ZW","XK","AD"]}` => `{"except":["AD","XK","ZW"]}`
}

test "a region is written the shorter way, and as `only` on a tie" {
  all = List.filled_by(count, position => Territory { position })
  expect Region.of(Region.except(all[125..]).coverage()) == :only(all[..125])
  expect Region.of(Region.only(all[..126]).coverage()) == :except(all[126..])
  expect Region.of(Region.only(all).coverage()) == :world
}
