expect encode("").is_empty()
expect encode("f") == "Zg==\n".bytes and encode("fo") == "Zm8=\n".bytes
expect encode([0xfb, 0xef, 0xff]) == "++//\n".bytes
expect encode([0; 300]) == "{"A".repeat(400)}\n".bytes

test "the room is the most that fits" {
  for allowance in 0..50 {
    room = room_in(allowance)
    expect encode(List.filled(room, u8(0))).size <= allowance
    expect encode(List.filled(room + 1, u8(0))).size > allowance
  }
}
