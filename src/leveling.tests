const box = Room { above: 20, below: 10 }

expect settle([box, box], [[0], [100, 200]]) == [0, 150]
expect settle([box, box], [[50], [50]]) == [35, 65]
expect settle([box, box, box], [[], [500], []]) == [470, 500, 530]

test "whatever they wish, devices keep their order and their room" (wishes: List<List<i16>>) {
  ys = settle(wishes.map(_ => box), wishes.map(row => row.map(y => Int(y))))
  for row in 1..ys.size { expect ys[row] - ys[row - 1] >= 30 }
}
