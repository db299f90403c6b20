fn declared() -> Declared { Declared([30, 10, 20].map(id => Network { id })) }

test "a word's networks come once each, in the order in which they were declared" {
  expect declared().read_word(each("all", "20,10,30", "5-25,30,10,")) == [0, 1, 2]
}

test "only a port's list may be none, or have spaces" {
  expect declared().read_port_list(["none"]) == Set<Int>()
  expect declared().read_port_list(["10,", "30"]) == Set.of([0, 1])
  expect declared().read_port_list([","]) is none
  expect declared().read_word(each("none", "10 30", ",")) fails BadList { .. }
}
