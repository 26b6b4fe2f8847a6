test "a member who stops reading is cut off, and the others carry on" {
  var room = Room {}
  room.join("ann")
  room.join("bob")
  for _ in 0..1000 {
    room.join("cat")
    room.leave("cat")
    expect not room.take_output("bob").is_last
  }

  unread = room.take_output("ann")
  expect unread.is_last and unread.text.ends_with(".\nYou fell too far behind. Goodbye.\n")
  expect unread.text.size < 17_000
}
