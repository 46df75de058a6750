fn path_of(text: Str) -> List<Leg> { parse_path(text) else panic("that's a path") }

test "a path's hops are spent one at a time, from its first alias to its last" {
  var path = path_of("LOCAL-1 OLD-0 WIDE-2")
  for (heard, sent) in [
    ("LOCAL", "LOCAL-0 OLD-0 WIDE-2"),
    ("WIDE", "LOCAL-0 OLD-0 WIDE-1"),
    ("WIDE", "LOCAL-0 OLD-0 WIDE-0"),
  ] {
    expect rewrite(edit path)?.alias == heard and path_text(path) == sent
  }

  expect rewrite(edit path) is none
}

test "a path is read whatever its case and spacing" {
  expect path_text(path_of(" wide2-2  Local-255")) == "WIDE2-2 LOCAL-255"
  expect path_of("").is_empty()
  expect path_of("A-1 ".repeat(8)).size == 8
}

test "a malformed path is refused" {
  expect parse_path(each("WIDE", "WIDE-", "-2", "WIDE--1", "WIDE-+1", "WIDE-256", "A-1,B-1"))
    is none
  expect parse_path("A-1 ".repeat(9)) is none
}
