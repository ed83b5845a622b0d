test "only the powers of primes have fields" {
  orders = List.filled_by(20, i => i).filter(order => Field.of(order) is not none)
  expect orders == [2, 3, 4, 5, 7, 8, 9, 11, 13, 16, 17, 19]
}

test "multiplication distributes over addition, and both can be undone" {
  field = Field.of(each(2, 3, 4, 7, 8, 9, 16, 25, 27)) else panic("these are powers of primes")
  elements = List.filled_by(field.order, i => i)
  for a in elements {
    expect elements.map(b => field.add(a, b)).sorted() == elements
    expect a == 0 or elements.map(b => field.multiply(a, b)).sorted() == elements
    for b in elements {
      expect elements.all(c => {
        field.multiply(a, field.add(b, c)) == field.add(field.multiply(a, b), field.multiply(a, c))
      })
    }
  }
}
