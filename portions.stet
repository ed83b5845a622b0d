// Divides some unfinished pairs among workers, in proportion to their speeds.

part proofs/portions

import ./blocks { max_count }

pub const max_speed = 0xffff_ffff

pub type Speed = Int where 0 <= it <= max_speed

pub data Load { unfinished: Int, speed: Speed } where unfinished >= 0

// Returns how many of the unfinished pairs each load should be left with.
pub fn divide(loads: [Load]) -> List<Int> {
  proved require loads.size <= max_count, any load in loads { load.speed > 0 }
  proved require loads.sum(load => load.unfinished) <= Int.max_value()

  claim never panics
  claim terminates
  claim is_fair(loads, result)

  total = loads.sum(load => load.unfinished)
  proof speeds_fit(loads)
  total_speed = loads.sum(load => u64(load.speed))
  exact = loads.map(load => exact_portion(load, total, total_speed))
  proof spare_pairs_are_few(loads, exact, total, total_speed)
  var portions = exact.map(portion => portion.whole)
  prove portions.sum() == exact.sum(portion => portion.whole)
  var spare = total - portions.sum()
  prove 0
    <= spare
    <= exact.count(each => each.standing == :has_more)
      + exact.count(each => each.standing == :has_less)

  // Rounding up for a worker that has the pair already saves moving it.
  round_up(edit portions, edit spare, exact, :has_more)
  round_up(edit portions, edit spare, exact, :has_less)
  prove spare == 0
  proof rounding_is_fair(loads, exact, portions)
  portions
}

// Whether a portion is a whole number, or else how the worker's unfinished pairs compare with it.
type Standing = is_whole | has_more | has_less

data Portion { whole: Int, standing: Standing }

fn exact_portion(load: Load, total: Int, total_speed: u64) -> Portion {
  require total >= 0, total_speed > 0, load.speed <= total_speed

  claim never panics
  claim is_exact(result, load, total, total_speed)

  scaled = i128(total) * load.speed
  whole = Int(scaled / total_speed)
  if scaled % total_speed == 0 { return Portion { whole, standing: :is_whole } }
  Portion { whole, standing: if load.unfinished > whole { :has_more } else { :has_less } }
}

// Gives a spare pair to each portion of some standing, in order, for as long as they last.
fn round_up(edit portions: List<Int>, edit spare: Int, exact: [Portion], standing: Standing) {
  proved require portions.size == exact.size, spare >= 0
  proved require every pairs in portions { 0 <= pairs <= Int.max_value() - spare }

  claim never panics
  claim spare == max(old spare - exact.count(portion => portion.standing == standing), 0)
  claim portions.sum() + spare == (old portions).sum() + old spare
  claim is_rounded_up(portions, old portions, exact, standing, exact.size, spare)
  claim old spare > 0 or portions == old portions

  for at, portion in exact {
    invariant spare == max(old spare - exact[..at].count(each => each.standing == standing), 0)

    // Once a portion has been passed over, no later one is rounded up.
    invariant is_rounded_up(portions, old portions, exact, standing, at, spare)

    if spare > 0 and portion.standing == standing {
      portions[at] += 1
      spare -= 1
    }
  }
}

// The portions add up, and each is less than a pair from its exact value. Rounding up goes first to
// the loads that are above theirs, and then to the earliest.
pub spec fn is_fair(loads: [Load], portions: [Int]) -> Bool {
  total = loads.sum(load => load.unfinished)
  total_speed = loads.sum(load => load.speed)
  portions.size == loads.size
    and portions.sum() == total
    and (every at, load in loads {
      portions[at] >= 0 and is_near(portions[at], load.speed, total, total_speed)
    })
    and every up, one in loads {
      every down, other in loads {
        if surplus(portions[up], one.speed, total, total_speed) > 0
            and surplus(portions[down], other.speed, total, total_speed) < 0 {
          goes_first(
            surplus(one.unfinished, one.speed, total, total_speed) > 0,
            surplus(other.unfinished, other.speed, total, total_speed) > 0,
            up < down,
          )
        }
      }
    }
}

// How far some pairs are above the exact portion for a speed, times the total speed.
pub spec fn surplus(pairs: Int, speed: Int, total: Int, total_speed: Int) -> Int {
  pairs * total_speed - total * speed
}

pub spec fn is_near(pairs: Int, speed: Int, total: Int, total_speed: Int) -> Bool {
  -total_speed < surplus(pairs, speed, total, total_speed) < total_speed
}

pub spec fn goes_first(has_more: Bool, other_has_more: Bool, is_earlier: Bool) -> Bool {
  if has_more == other_has_more { is_earlier } else { has_more }
}
