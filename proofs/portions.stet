// Shows that the pairs left over by rounding down can all be given out, in the right order.

part of portions

spec fn is_exact(portion: Portion, load: Load, total: Int, total_speed: Int) -> Bool {
  below = surplus(portion.whole, load.speed, total, total_speed)
  portion.whole >= 0
    and -total_speed < below <= 0
    and (portion.standing == :is_whole) == (below == 0)
    and if below < 0 {
      (portion.standing == :has_more)
        == (surplus(load.unfinished, load.speed, total, total_speed) > 0)
    }
}

// What `round_up` has done, once it has passed some of the portions.
spec fn is_rounded_up(
  after: [Int],
  before: [Int],
  exact: [Portion],
  standing: Standing,
  passed: Int,
  spare: Int,
) -> Bool {
  after.size == exact.size and before.size == exact.size and every at, portion in exact {
    if at >= passed or portion.standing != standing {
      after[at] == before[at]
    } else if after[at] == before[at] {
      spare == 0 and every later in at..exact.size { after[later] == before[later] }
    } else {
      after[at] == before[at] + 1
    }
  }
}

// Each portion that isn't whole loses less than a pair by being rounded down.
proof fn spare_pairs_are_few(loads: [Load], exact: [Portion], total: Int, total_speed: Int) {
  require exact.size == loads.size, total_speed > 0
  require every at, load in loads { is_exact(exact[at], load, total, total_speed) }

  spec spare = total * loads.sum(load => load.speed) - total_speed * exact.sum(each => each.whole)
  spec fractions = exact.count(each => each.standing == :has_more)
    + exact.count(each => each.standing == :has_less)

  claim 0 <= spare <= total_speed * fractions

  if loads.size > 0 {
    spare_pairs_are_few(loads[..loads.size - 1], exact[..loads.size - 1], total, total_speed)
  }
}

proof fn rounding_is_fair(loads: [Load], exact: [Portion], portions: [Int]) {
  spec total = loads.sum(load => load.unfinished)
  spec total_speed = loads.sum(load => load.speed)

  require exact.size == loads.size, portions.size == loads.size, portions.sum() == total
  require every at, load in loads { is_exact(exact[at], load, total, total_speed) }
  require every at, portion in exact {
    portions[at] == portion.whole
      or (portions[at] == portion.whole + 1 and portion.standing != :is_whole)
  }

  require every up, one in exact {
    every down, other in exact {
      if portions[up] > one.whole
          and portions[down] == other.whole
          and other.standing != :is_whole {
        goes_first(one.standing == :has_more, other.standing == :has_more, up < down)
      }
    }
  }

  claim is_fair(loads, portions)
}

proof fn speeds_fit(loads: [Load]) {
  claim 0 <= loads.sum(load => load.speed) <= loads.size * max_speed
}
