expect parse("9,1-3 2-5\r\n\n7\n", 9).ranges_text() == "1-5,7,9"
expect parse(each("", "\n"), 0).list.is_empty()
expect parse("1-5,12", 200) fails BadReceipt.cut_short
expect parse("1-10\n", 9) fails BadReceipt.never_added(10)

expect parse(each("0\n", "5-3\n", "-3\n", "3-\n", "1,,2\n", "1-2-3\n", "x\n"), 9) fails :malformed(
  _
)
