// Divides some unfinished pairs among workers, in proportion to their speeds.

pub const max_speed = 0xffff_ffff

pub type Speed = Int where 0 <= it <= max_speed

pub data Load { unfinished: Int, speed: Speed } where unfinished >= 0

// Returns how many of the unfinished pairs each load should be left with. Some speed has to be
// above 0. Where two have the same right to be rounded up, the earlier one is.
pub fn divide(loads: [Load]) -> List<Int> {
  total = loads.sum(load => load.unfinished)
  total_speed = loads.sum(load => Int(load.speed))
  exact = loads.map(load => exact_portion(total, load.speed, total_speed))
  var portions = exact.map(portion => portion.whole)
  var spare = total - portions.sum()

  // Rounding up for a worker that has the pair already saves moving it.
  for has_more in [true, false] {
    for at, portion in exact {
      if spare > 0 and portion.has_fraction and (loads[at].unfinished > portion.whole) == has_more {
        portions[at] += 1
        spare -= 1
      }
    }
  }

  portions
}

data Portion { whole: Int, has_fraction: Bool }

fn exact_portion(total: Int, speed: Speed, total_speed: Int) -> Portion {
  scaled = i128(total) * speed
  Portion { whole: Int(scaled / total_speed), has_fraction: scaled % total_speed != 0 }
}
