fn reread(text: Str) -> Text? { "{try Share.read(text)}" }

test reread {
  "1/1"      => "1/1"
  "100%"     => "1/1"
  "2/6"      => "1/3"
  "12.5%"    => "1/8"
  "33.3333%" => "333333/1000000"
  "29/58"    => "1/2"
  "1/29"     => none
  "0%"       => none
  "0/1"      => none
  "1/0"      => none
  "-1/-2"    => none
  "-5%"      => none
  "3/2"      => none
  "100.01%"  => none
  "0.5"      => none
  ""         => none
}

test "equal parts add up to exactly the whole" {
  parts = each(1..29)
  expect Share.read("1/{parts}") is some(share) and share.units * parts == whole
}

test "a share reads back as it's written" (share: Share) { expect Share.read("{share}") == share }
