expect line("3,5,9") == "3,5,9*8db5373a\n" and line("") == "*00000000\n"

test "several receipts are taken at once" {
  input = "{line("9,1-3").trim()} {line("2-5").trim()}\r\n\n{line("")}{line("7")}"
  expect parse(input, 9, allows_unchecked: each(false, true)).ranges_text() == "1-5,7,9"
}

test "bare ranges are taken only if that's allowed" {
  input = "9,1-3 2-5\r\n\n{each("7\n", line("7"))}"
  expect parse(input, 9) fails BadReceipt.missing_check
  expect parse(input, 9, allows_unchecked: true).ranges_text() == "1-5,7,9"
}

test "a wrong check is always refused, whatever else is wrong" {
  earlier = each("", line("1"), line("10"), line("x"))
  garbled = each("3,5-9*8db5373a", "3,5,9*8DB5373A", "3,5,9*8db5373", "3,5,9*", "*0", "**00000000")
  input = "{earlier}{garbled}{each("\n", "")}"
  expect parse(input, 9, allows_unchecked: each(false, true)) fails BadReceipt.wrong_check
}

test "every change of one byte is refused, except from one separator to another" {
  sent = line(each("", "7", "3,5,9", "10-12,100-2000")) + line("41")
  for at in 0..sent.size {
    for byte in 0..=255 {
      var garbled = copy sent.bytes
      garbled[at] = u8(byte)
      if garbled.words().list() == sent.bytes.words().list() and garbled.ends_with("\n") {
        expect parse(garbled, 9999) == parse(sent, 9999)
      } else {
        expect parse(garbled, 9999) fails :missing_check | :wrong_check | :cut_short
      }
    }
  }
}

expect parse(each("", "\n"), 0).list.is_empty()
expect parse("1-5,12", 200, allows_unchecked: true) fails BadReceipt.cut_short
expect parse("3,5,9*8db5373a", 9) fails BadReceipt.cut_short
expect parse(line("1-10"), 9) fails BadReceipt.never_added(10)
expect parse(line(each("0", "5-3", "-3", "3-", "1,,2", "1-2-3", "x")), 9) fails :malformed(_)
