fn divided(loads: [(Int, Speed)]) -> List<Int> {
  divide(loads.map(((unfinished, speed)) => Load { unfinished, speed }))
}

test divided {
  [(0, 1), (300, 1)]               => [150, 150]
  [(150, 0), (0, 1)]               => [0, 150]
  [(0, 1), (0, 1), (11, 1)]        => [4, 3, 4]
  [(0, 1), (5, 1), (5, 1)]         => [3, 4, 3]
  [(3, 1), (3, 1), (4, 1)]         => [3, 3, 4]
  [(6, 2), (0, 1), (0, 1)]         => [3, 2, 1]
  [(1, 0), (0, 1), (0, max_speed)] => [0, 1, 0]
  [(0, 5), (0, 0)]                 => [0, 0]
}

test "the largest numbers don't overflow" {
  most = Int.max_value()
  expect divided([(most, max_speed), (0, max_speed)]) == [most / 2 + 1, most / 2]
}

test "portions add up, and dividing them again changes nothing" (others: List<(u8, u8)>) {
  loads = others.map(((pairs, speed)) => Load { unfinished: pairs, speed })
    + [Load { unfinished: 7, speed: 1 }]
  portions = divide(loads)
  expect portions.sum() == loads.sum(load => load.unfinished)
  expect divide(List.filled_by(loads.size, at => Load { ..loads[at], unfinished: portions[at] }))
    == portions
}
