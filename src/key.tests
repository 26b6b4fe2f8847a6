test "a key is twelve lower-case letters and digits, and any of them can be anywhere" {
  keys = List.filled_by(2000, _ => Key.new().text())
  expect keys.all(key => key.size == 12) and Set.of(keys).size == keys.size
  for at in 0..12 {
    expect Set.of(keys.map(key => key[at])) == Set.of("abcdefghijklmnopqrstuvwxyz0123456789".bytes)
  }
}

expect Key { number: 35 }.text() == "00000000000z"
expect Key.parse("00000000000z") == Key { number: 35 }

test "a key has just one spelling in lower case" {
  expect Key.parse(each("z", "000000000000z", "+0000000000z", "000000000_0z", "")) is none
}

test "a key is read back from its text" {
  key = each(Key.new(), Key { number: 0 }, Key { number: 36.pow(12) - 1 })
  expect Key.parse(key.text()) == key
}
