expect "{name(0)}" == "A1" and "{name(18)}" == "B7" and "{name(95)}" == "H12"
expect parse_well("b07") == 18

test "every well's name reads back" {
  well = each(0..well_count)
  expect parse_well("{name(well)}") == well
}

test "what isn't on the plate isn't a well" {
  expect parse_well(each("", "A", "A0", "A13", "I1", "1A", "A+1", "é1", "A18446744073709551615"))
    is none
}

test "a block is the rectangle between its corners" {
  block = parse_block(each("A2:B3", "B3:A2", "A3 : B2")) else panic("that's a block")
  expect all_wells.filter(well => block.covers(well)) == [1, 2, 13, 14]
}

expect parse_block("A1:") is none and parse_block("A1:B2:C3") is none
