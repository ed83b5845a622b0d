// Makes a plan for every worker count of the form q * q + q + 1, up to a million. Only these look
// for a perfect cover, and nothing proves that the search ends. It also pins their covers, for the
// reason that tests/stability.tests gives.

import allpairs { Plan }
import tasks

import ../covers/choose

const orders_per_pin = 100

// The fingerprints of the orders from 0 to 99, from 100 to 199, and so on up to 999.
const pins: List<u64> = [
  0x9ce8_29d4_777b_a097, 0x58c0_b8aa_cec8_b96a, 0xeb40_86ef_6f69_935b, 0x2ae8_a36e_c7bc_73e3,
  0xac36_9398_0b50_8d13, 0x9eb7_c224_b0da_8bd2, 0x1179_c083_180b_fd61, 0x06a6_6031_8b33_3d58,
  0xe85d_f2b2_54cc_a6cf, 0xbc28_d593_f811_a9e6,
]

type Fingerprint { value: u64 = 1 }

fn Fingerprint.add(edit self, number: u64) {
  @value = (@value.rotate_left(29) ^ number) *% 0x9e37_79b9_7f4a_7c15
}

// This shares nothing with the package, so that it can say which orders have a perfect cover.
fn is_prime_power(number: Int) -> Bool {
  divisors = List.filled_by(number + 1, at => at).filter(at => at > 1 and number % at == 0)
  smallest = divisors.first() else return false
  divisors.all(divisor => divisor % smallest == 0)
}

fn fingerprint(order: Int) -> u64 {
  count = order * order + order + 1
  plan = Plan.new(count, count)
  var print = Fingerprint {}
  for offset in plan.offsets() { print.add(u64(offset)) }

  // With an item to a block, one walk shows which two blocks meet at each distance.
  for pair in plan.walk(0) {
    print.add(u64(pair.first))
    print.add(u64(pair.second))
  }

  if is_prime_power(order) {
    if plan.offsets().size != order + 1 { panic("the cover isn't perfect") }

    // Ties between heirs depend on the order in which the cover keeps its offsets. Only a dropout
    // would show that through a Plan, and those are too slow at this size.
    for offset in choose.small_cover(count).offsets { print.add(u64(offset)) }
  }

  print.value
}

fn main() -> u8 {
  var has_changed = false
  for at, pin in pins {
    (low, high) = (at * orders_per_pin, (at + 1) * orders_per_pin - 1)
    var print = Fingerprint {}
    for order in low..=high {
      // The slowest takes about a second.
      limits = tasks.Limits { cpu: :total(30s), memory: 1 << 30 }
      print.add(tasks.isolated(limits, () => fingerprint(order))) catch tasks.StopReport(report) {
        Log.line("the plan for {order * order + order + 1} workers failed: {report}")
        return 1
      }
    }

    if print.value != pin {
      Log.line("a cover of an order from {low} to {high} has changed: 0x{print.value.hex(16)}")
      has_changed = true
    }
  }

  u8(has_changed)
}
