test "a phrase shows its spaces and its own script, and no control characters" {
  expect quoted(" kg\r\n\t\"a\\".bytes) == `" kg\r\n\t\"a\\"`
  expect quoted("Καύσιμα".bytes) == `"Καύσιμα"`
  expect quoted([0x1b, '[', 0xff, 0xe2, 0x80, 0xae]) == `"\x1b[\xff\xe2\x80\xae"`
}
