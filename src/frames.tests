const header = "time,source,path,heard_by,content\n"

test "columns are found by name, and only the content keeps its case and spaces" {
  log = parse_log(
    "\u{feff}Content,Signal, Heard_By,path,source,time\r\n"
      + "\" Hi, all\",-90,hill Mill,wide-2, n0call-7 ,2027-01-07T10:30:00.5+01:00\r\n"
  )

  expect log.frames == [
    Frame {
      number: 1,
      at: time.parse("2027-01-07T09:30:00.5Z") else panic("that's a time"),
      message: Message { source: "N0CALL-7", content: " Hi, all" },
      path: [Leg { alias: "WIDE", hops: 2 }],
      heard_by: "HILL MILL",
    },
  ]
}

test "frames are put in order of time, and ties stay as they were uploaded" {
  times = [
    "9999-12-31T23:59:59Z", "2027-01-07T09:00:00Z", "2027-01-07T10:00:00+01:00",
    "0001-01-01T00:00:00Z",
  ]
  log = header + times.map(at => "{at},A,,HILL,").join("\n")
  expect parse_log(log).frames.map(frame => frame.number) == [4, 2, 3, 1]
}

test "a bad row refuses the log, and the refusal gives its line" {
  bad_row = each(
    "yesterday,A,WIDE-1,HILL,hi",
    "2027-01-07T09:00:00Z,,WIDE-1,HILL,hi",
    "2027-01-07T09:00:00Z,A,WIDE,HILL,hi",
    "2027-01-07T09:00:00Z,A,WIDE-1,,hi",
    "2027-01-07T09:00:00Z,A,WIDE-1,HILL;MILL,hi",
    "2027-01-07T09:00:00Z,A,WIDE-1,HILL",
    "2027-01-07T09:00:00Z,A,WIDE-1,HILL,\"hi",
    "2027-01-07T09:00:00Z,A,WIDE-1,HILL,{"x".repeat(2_001)}",
  )

  log = "{header}2027-01-07T09:00:00Z,A,WIDE-1,HILL,{"x".repeat(2_000)}\n{bad_row}\n"
  expect parse_log(log) fails e and e.status == 400 and e.text().contains("line 3")
}

test "a log needs its header and a frame" {
  expect parse_log(each("", header, "time,source\nx,y\n")) fails error.Error { status: 400, .. }
  expect parse_log([0xff]) fails error.Error { status: 400, .. }
}

test "no row causes a panic" (row: Text) {
  _ = parse_log(header + row) catch _ { return }
}
