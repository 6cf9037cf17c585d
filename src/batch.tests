import ./units { Unit }

fn of(number: Int, unit: Unit = :gram) -> Quantity { Quantity(Fraction(number), unit) }
fn scaling(quantity: Quantity) -> Measured { Measured { quantity, is_fixed: false } }
fn batch_of(quantity: Quantity) -> Batch { Batch(scaling(quantity), Fraction(1)) }

test "a share is of the whole, unless it's of what's left" {
  var butter = batch_of(of(200))
  expect butter.draw(of(50)) == :enough
  expect butter.wanted(:share(Fraction(1, 2)), Fraction(1)) == of(100)
  expect butter.wanted(:share_of_rest(Fraction(1, 2)), Fraction(1)) == of(75)
}

test "the last of it can be taken, and no more" {
  var butter = batch_of(of(200))
  expect butter.draw(of(200)) == :enough
  expect butter.draw(each(some(of(1)), none)) == :none_left

  var sugar = batch_of(of(200))
  expect sugar.draw(of(201)) == :too_much
  expect sugar.left == of(0)
}

test "a part of unknown size leaves only an upper limit" {
  var flour = batch_of(of(200))
  expect flour.draw(of(1, :tablespoon)) == :unlike
  expect flour.left == of(200) and not flour.is_exact
  expect flour.draw(of(250)) == :too_much
}

test "a part of a fixed amount is fixed too" {
  yeast = Batch(Measured { quantity: of(7), is_fixed: true }, Fraction(3))
  expect yeast.wanted(:amount(scaling(of(5))), Fraction(3)) == of(5)
}
