import ./helpers { answer }

test "wrong names and types are refused, even where they'd never be reached" {
  expect answer("if wet then 1 else y") == "19: 'y' isn't defined"
  expect answer("x(1)") == "0: 'x' isn't a table or a function"
  expect answer("abs(1, 2)") == "0: 'abs' takes one number"
  expect answer("1 + wet") == "4: expected a number, but this is a condition"
  expect answer("1 < x < 5") == "0: expected a number, but this is a condition"
  expect answer("if x then 1 else 2") == "3: expected a condition, but this is a number"
  expect answer("if wet then 1 else wet") == "19: expected a number, but this is a condition"
}
