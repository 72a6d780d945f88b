test "a cursor reads back" (last_day: Day, revision: Int) {
  key = ShowingKey { last_day, line: "jan-1.a_b", party: "ann", member: "m06", revision }
  expect read_cursor(write_cursor(key)) == key

  cursor = Cursor {
    change: SongRevision { song: "a-1.b", revision: 12 },
    after: each(none, some(key)),
  }

  expect read_deal_cursor(write_deal_cursor(cursor)) == cursor
}

test "anything else asks for the first page" {
  expect read_cursor(each("", "~~~~", "1~a~b~c", "1~a~b~c~x", "99999999999~a~b~c~1")) is none
  expect read_deal_cursor(each("", "a", "a~1", "a~0~", "a~x~")) is none
}
