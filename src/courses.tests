test "a course is the same however it's typed" {
  code =
    each("eth101", " ETH 101 ", "Eth.101", "ETH\u{2013}101", "ETH\u{a0}1\u{200b}01", "ＥＴＨ１０１")
  provider = each("ACME INC", "acme, inc.")
  expect key(provider, code) == key("Acme Inc", "ETH-101")
}

expect key("École", "1") == key("E\u{301}COLE", "1")
expect key("Acme", "1.11") == key("Acme", "1 - 11")

expect key("Acme", "1.11") != key("Acme", "11.1")
expect key("Acme", "C++ 1") != key("Acme", "C# 1")
expect key("Acme", "ETH-101") != key("Apex", "ETH-101")
expect key("Acme A", "B1") != key("Acme", "A B1")
