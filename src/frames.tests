const header = "time,source,path,heard_by,content\n"

test "columns are found by name, and only the content keeps its case and spaces" {
  log = parse_log(
    "\u{feff}Content,Signal, Heard_By,path,source,time\r\n"
      + "\" Hi, all\",-90,hill Mill,wide-2, n0call-7 ,2027-01-07T10:30:00.5+01:00\r\n"
  )

  expect log.frames == [
    Frame {
      number: 1,
      at: time.parse("2027-01-07T09:30:00.5Z") else panic("that's a time"),
      message: Message { source: "N0CALL-7", content: " Hi, all" },
      path: [Leg { alias: "WIDE", hops: 2 }],
      heard_by: "HILL MILL",
    },
  ]
}

test "frames are put in order of time, and ties stay as they were uploaded" {
  times = [
    "9999-12-31T23:59:59Z", "2027-01-07T09:00:00Z", "2027-01-07T10:00:00+01:00",
    "0001-01-01T00:00:00Z",
  ]
  log = header + times.map(at => "{at},A,,HILL,").join("\n")
  expect parse_log(log).frames.map(frame => frame.number) == [4, 2, 3, 1]
}

test "a bad row refuses the log, and the refusal gives its line" {
  bad_row = each(
    "yesterday,A,WIDE-1,HILL,hi",
    "2027-01-07T09:00:00Z,,WIDE-1,HILL,hi",
    "2027-01-07T09:00:00Z,A,WIDE,HILL,hi",
    "2027-01-07T09:00:00Z,A,WIDE-1,,hi",
    "2027-01-07T09:00:00Z,A,WIDE-1,HILL;MILL,hi",
    "2027-01-07T09:00:00Z,A,WIDE-1,HILL",
    "2027-01-07T09:00:00Z,A,WIDE-1,HILL,\"hi",
    "2027-01-07T09:00:00Z,A,WIDE-1,HILL,{"x".repeat(2_001)}",
  )

  log = "{header}2027-01-07T09:00:00Z,A,WIDE-1,HILL,{"x".repeat(2_000)}\n{bad_row}\n"
  expect parse_log(log) fails e and e.status == 400 and e.text().contains("line 3")
}

test "a log needs its header and a frame" {
  expect parse_log(each("", header, "time,source\nx,y\n")) fails error.Error { status: 400, .. }
  expect parse_log([0xff]) fails error.Error { status: 400, .. }
}

test "no row causes a panic" (row: Text) {
  _ = parse_log(header + row) catch _ { return }
}

type Content = Text where it.size <= max_content_bytes
data DrawnRow { milliseconds: u8, source: u8, hops: [u8; 2], content: Content }

// The proofs start from these frames. If two contents were read as one, or one as two, a dupe
// window would hold back the wrong frames and every claim would still be true.
test "every row is read back exactly, whatever its content" (rows: List<DrawnRow>) {
  if rows.is_empty() { return }
  var log = copy header, expected = List<Frame>()
  for at, row in rows {
    (moment, source) = (Moment.from_ms(row.milliseconds), "K{row.source}")
    quoted = row.content.replace(`"`, `""`)
    log.add("{moment},{source},AREA-{row.hops[0]} WIDE-{row.hops[1]},HILL,\"{quoted}\"\n")
    expected.push(Frame {
      number: at + 1,
      at: moment,
      message: Message { source, content: row.content },
      path: [Leg { alias: "AREA", hops: row.hops[0] }, Leg { alias: "WIDE", hops: row.hops[1] }],
      heard_by: "HILL",
    })
  }

  expect parse_log(log).frames == expected.sorted_by(frame => (frame.at, frame.number))
}

test "content keeps its line breaks, quotes and spaces" {
  content = each("a\r\nb", "a\nb", "a\rb", "\"", " ", "", "\u{feff}a", "a\u{0}")
  log = parse_log("{header}2027-01-07T09:00:00Z,A,,HILL,\"{content.replace(`"`, `""`)}\"\r\n")
  expect log.frames.map(frame => frame.message.content) == [content]
}

test "the spaces between a frame's relays aren't kept" {
  log = parse_log("{header}2027-01-07T09:00:00Z,A,,HILL{" ".repeat(100_000)}MILL,hi\n")
  expect log.frames.map(frame => frame.heard_by.size) == ["HILL MILL".size]
}

// A turn is short only because a frame's limits bound its size. So nothing that those limits don't
// count may be kept.
test "padding a row anywhere leaves its frame the same" (widths: [u8; 12], is_tabs: Bool) {
  blanks = widths.map(width => (if is_tabs { "\t" } else { " " }).repeat(width))
  zeros = "0".repeat(widths[10])
  padded = [
    "{blanks[0]}2027-01-07T09:00:00.5{zeros}Z{blanks[1]}",
    "{blanks[2]}N0CALL{blanks[3]}",
    "{blanks[4]}AREA-{zeros}1 {blanks[5]}WIDE-2{blanks[6]}",
    "{blanks[7]}HILL {blanks[8]}MILL{blanks[9]}",
    "hi",
    "x".repeat(widths[11]),
  ]

  expect parse_log("time,source,path,heard_by,content,other\n{padded.join(",")}").frames
    == parse_log("{header}2027-01-07T09:00:00.5Z,N0CALL,AREA-1 WIDE-2,HILL MILL,hi").frames
}
