expect parse("  JOIN Ann ") == :join("ann", "main")
expect parse("join abcdefghijklmnop tent2") == :join("abcdefghijklmnop", "tent2")
expect parse("BACK Ann Main 0A1B") == :back("ann", "main", "0a1b")
expect parse("Play") == :act(:play)
expect parse(" ") == :blank
expect parse("dance") fails :unknown_command
expect parse("go A f  L") == :act(:go([0, 5, 11]))
expect parse("go afl") == :act(:go([0, 5, 11]))
expect parse("go a m") fails :bad_pole
expect parse("go 1") fails :bad_pole

test "a name is short, and plain enough to show to others" {
  name = each("", "abcdefghijklmnopq", "a\u{1b}[2J", "zoë", "ann big top", "ann t!")
  expect parse("join {name}") fails :bad_name
}

test "no line makes the parser panic" (line: List<u8>) {
  _ = parse(line) catch _ { return }
}
