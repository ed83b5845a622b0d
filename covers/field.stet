// Arithmetic in a finite field. An element is a number below the field's order, whose digits in the
// base of the field's prime are a polynomial's coefficients.

pub type Field {
  pub readonly order: Int,
  prime: Int,
  powers: List<Int>,  // The powers of x, which are all of the elements apart from 0.
  logs: List<Int>,    // Each of those elements' position in `powers`.
}

// Returns none unless the order is a power of a prime, since only those have a field.
pub fn Field.of(order: Int) -> Field? {
  var field = Field { order, prime: try only_prime_factor(order), powers: [], logs: [] }
  for overflow in 1..order {
    field.powers = field.powers_of_x(overflow) else continue
    field.logs = List.filled(order, 0)
    for log, power in field.powers { field.logs[power] = log }
    return field
  }

  panic("every finite field has a primitive polynomial")
}

pub fn Field.add(self, a: Int, b: Int) -> Int { @add_multiple(a, b, 1) }

pub fn Field.multiply(self, a: Int, b: Int) -> Int {
  if a == 0 or b == 0 { 0 } else { @powers[(@logs[a] + @logs[b]) % @powers.size] }
}

// Adds b to a some number of times, digit by digit with no carry.
fn Field.add_multiple(self, a: Int, b: Int, times: Int) -> Int {
  var sum = 0, place = 1
  while place < @order {
    sum += (a / place + b / place * times) % @prime * place
    place *= @prime
  }

  sum
}

// Lists the powers of x, given the element that replaces a digit which is shifted off the top.
// Returns none unless they pass through every element apart from 0, and then come back to 1.
fn Field.powers_of_x(self, overflow: Int) -> List<Int>? {
  var powers = List<Int>(), power = 1
  for step in 1..@order {
    powers.push(power)
    shifted = power * @prime
    power = @add_multiple(shifted % @order, overflow, shifted / @order)
    if (power == 1) != (step == @order - 1) { return none }
  }

  powers
}

fn only_prime_factor(number: Int) -> Int? {
  for factor in 2..=number {
    if number % factor != 0 { continue }
    var rest = number
    while rest % factor == 0 { rest /= factor }
    return if rest == 1 { factor } else { none }
  }

  none
}
