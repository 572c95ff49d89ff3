expect parse("credited", "84.50") == :credited(84.50)
expect parse("credited", "999999999.99") == :credited(999_999_999.99)
expect "{parse("credited", "000000000.00")}" == "credited 0.00"
expect parse("replaced", " r-9") == :replaced("R-9")
expect "{parse("denied", "seal broken")}" == "denied seal broken"
expect "{parse("dropped", "not worth the postage")}" == "dropped not worth the postage"

expect parse(each("", "pending", "Denied", "paid"), "84.50") fails :outcome
expect parse("replaced", each("", "R 9", "Ä9")) fails :serial
expect parse(each("denied", "dropped"), each("", " \t", "\u{a0}")) fails :reason
expect parse("credited", each("", "84", "84.", ".50", "84.5", "84.500", "84,50")) fails :amount
expect parse("credited", each("1000000000.00", "0000000001.00", "1.2.50", "1e2.00")) fails :amount
expect parse("credited", each("-1.00", "+1.00", "1.-5", " 1.00", "1_0.00", "٨.50")) fails :amount

test "every credit reads back as it's printed" (amount: Credit) {
  expect parse("credited", "{amount}") == :credited(amount)
}
