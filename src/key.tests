test "a key is twelve lower-case letters and digits, and any of them can be anywhere" {
  keys = List.filled_by(2000, _ => Key.new().text())
  expect keys.all(key => key.size == 12) and Set.of(keys).size == keys.size
  for at in 0..12 {
    expect Set.of(keys.map(key => key[at])) == Set.of("abcdefghijklmnopqrstuvwxyz0123456789".bytes)
  }
}

expect Key { number: 35 }.text() == "00000000000z"
