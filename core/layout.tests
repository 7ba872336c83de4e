test "each kind of line is read" {
  expect parse("dump 09:44:00 build 7") == :dump("09:44:00 build 7")
  expect parse("dump") == :dump("")
  expect parse("thread 7 idle pool 1") == :thread(Heading { id: "7", state: :idle, name: "pool 1" })
  expect parse("thread 7 running") == :thread(Heading { id: "7", state: :running, name: "" })
  expect parse("main") == :main
  expect parse("at Cache.get(Native Method)") == :at("Cache.get(Native Method)")
  expect parse("holds 0x1f") == :holds("0x1f")
  expect parse("waits 0x1f") == :waits("0x1f")
  expect parse("end") == :end
  expect parse(each("", " \t\r", "# a comment")) == :blank
}

test "indentation, a carriage return and a byte order mark make no difference" {
  expect parse(each("\twaits \t db ", "  waits db\r", "\u{feff}waits db")) == :waits("db")
}

test "a line that doesn't follow the layout is refused" {
  expect parse(each("hello", "ended", "Thread 1 idle", "atom")) fails :unknown_keyword
  expect parse("thread 1 asleep") fails :unknown_state
  expect parse(each("thread", "thread 1", "at", "holds", "waits ")) fails :missing_value
  expect parse(each("waits a b", "holds a b", "end now", "main 1")) fails :extra_text
}

test "invalid UTF-8 is only accepted in a name or a label" {
  half_char: List<u8> = [0xc3]
  expect parse(concat([each("waits ", "holds ", "at ", "thread "), half_char])) fails :not_utf8
  expect parse(concat(["dump ", half_char])) == :dump("\u{fffd}")
  expect parse(concat(["thread 1 idle caf", half_char])) is :thread(heading)
    and heading.name == "caf\u{fffd}"
}
