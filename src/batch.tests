import ./units { Unit }

fn of(number: Int, unit: Unit = :gram) -> Range { Range.only(Quantity(Fraction(number), unit)) }
fn between(least: Int, most: Int) -> Range { Range { ..of(most), least: Fraction(least) } }
fn scaling(range: Range) -> Measured { Measured { range, is_fixed: false } }
fn batch_of(range: Range) -> Batch { Batch(scaling(range), Fraction(1)) }

test "a share is of the whole, unless it's of what's left" {
  var butter = batch_of(of(200))
  expect butter.draw(of(50), :measured) == :enough
  expect butter.wanted(:share(Fraction(1, 2)), Fraction(1)) == of(100)
  expect butter.wanted(:share_of_rest(Fraction(1, 2)), Fraction(1)) == of(75)
}

test "the last of it can be taken, and no more" {
  var butter = batch_of(of(200))
  expect butter.draw(of(200), :measured) == :enough
  expect butter.draw(each(some(of(1)), none), :measured) == :none_left

  var sugar = batch_of(of(200))
  expect sugar.draw(of(201), :measured) == :too_much
  expect sugar.left == of(0)
}

test "a part of unknown size leaves only an upper limit" {
  var flour = batch_of(of(200))
  expect flour.draw(of(1, :tablespoon), :measured) == :unlike
  expect flour.left == of(200) and not flour.is_exact
  expect flour.draw(of(250), :measured) == :too_much
}

test "a part of a fixed amount is fixed too" {
  yeast = Batch(Measured { range: of(7), is_fixed: true }, Fraction(3))
  expect yeast.wanted(:amount(scaling(of(5))), Fraction(3)) == of(5)
}

test "a share grows with the amount that was chosen, but a measured part is chosen by itself" {
  var shared = batch_of(between(200, 300)), measured = batch_of(between(200, 300))
  expect shared.draw(between(100, 150), :of_whole) == :enough
  expect shared.left == between(100, 150)
  expect measured.draw(between(100, 150), :measured) == :enough
  expect measured.left == between(50, 200)
}

test "a part may be too much for some choices, or for all" {
  var milk = batch_of(between(200, 300))
  expect milk.draw(of(250), :measured) == :may_run_out
  expect milk.left == between(0, 50)
  expect milk.draw(each(some(of(1)), some(of(1, :cup)), none), :measured) == :may_run_out
  expect milk.draw(between(51, 60), :measured) == :too_much
  expect milk.draw(of(1), :measured) == :none_left
}
