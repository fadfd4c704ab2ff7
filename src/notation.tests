test "a group is a single IPv4 address" {
  expect parse_group("239.1.2.3") == 0xef01_0203
  expect parse_group(each("", "239.1.2", "239.1.2.3/32", "ff05::2")) fails :bad_group
}
