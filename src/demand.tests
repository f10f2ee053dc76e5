fn read_back(text: Str) -> Text? { Demand.read(text).map(demand => "{demand}") }

test "odds are read as percentages" {
  expect read_back("4:25,8:50,12:25") == "4:25.00,8:50.00,12:25.00"
  expect read_back("12: 33.33%, 0: 66.67%") == "12:33.33,0:66.67"
  expect Level { wedges: 4, percent: 12.5 }.chance() == 0.125
}

test "a level that never happens is left out" { expect read_back("4:0,8:100") == "8:100.00" }

test "odds that don't add up to 100 are refused" {
  expect read_back(each("4:50,8:49.99", "4:50,8:50.01", "4:0.5,8:0.5", "4:150,8:-50")) is none
}

test "a level that's listed twice is refused" { expect read_back("4:50,4:50") is none }

test "other mistakes are refused" {
  expect read_back(each("", "4", "4:", ":100", "4:100,", "-1:100", "1.5:100", "4:nan")) is none
  expect read_back(each("1000001:100", "4:100:1", "4:50.001,8:49.999")) is none
}
