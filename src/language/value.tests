import /src/problem { Problem }

fn result_of(left: Value, operator: Operator, right: Value) -> Text {
  apply(operator, left, right).as_words() catch Problem(found) { found.message }
}

const too_large = "the result doesn't fit in 64 bits"
const lowest: Value = :number(Int.min_value())

expect result_of(:number(7), :subtract, :number(9)) == "-2"
expect result_of(:number(-7), :multiply, :number(3)) == "-21"
expect result_of(:number(-7), :divide, :number(2)) == "-3"
expect result_of(:number(-7), :remainder, :number(2)) == "-1"
expect result_of(:number(7), each(:divide, :remainder), :number(0)) == "division by zero"
expect result_of(:number(Int.max_value()), each(:add, :multiply), :number(2)) == too_large
expect result_of(lowest, each(:add, :multiply, :divide), :number(-1)) == too_large
expect result_of(lowest, :remainder, :number(-1)) == "0"
expect apply_unary(:negate, lowest) fails Problem { .. }

expect result_of(:text("a"), :add, :text("b")) == "ab"
expect result_of(:text("a"), :add, :number(1)) == "expected a text, but got a number"
expect result_of(:null, :add, :number(1)) == "expected a number, but got null"
expect result_of(:text("a".repeat(4_000)), :add, :text("b")) == "a text has at most 4,000 bytes"
expect apply_unary(:length, :text("café")) == :number(4)

expect result_of(:null, :equal, :null) == "true"
expect result_of(:null, :equal, :bool(false)) == "false"
expect result_of(:number(0), :unequal, :null) == "true"
expect result_of(:number(1), :equal, :text("1")) == "can't compare a number with a text"
expect result_of(:null, :less, :number(1)) == "can't put null and a number in order"
expect result_of(:bool(true), :both, :number(1)) == "expected true or false, but got a number"

test "numbers and texts compare as they do in Stet" {
  (a, b) = (each(1..=3), each(1..=3))
  for (operator, expected) in [
    (Operator.less, a < b),
    (Operator.at_most, a <= b),
    (Operator.equal, a == b),
    (Operator.unequal, a != b),
    (Operator.at_least, a >= b),
    (Operator.greater, a > b),
  ] {
    expect apply(operator, :number(a), :number(b)) == :bool(expected)
    expect apply(operator, :text("{a}"), :text("{b}")) == :bool(expected)
  }
}

test "no operator panics" (left: Scalar?, operator: Operator, right: Scalar?, unary: Unary) {
  _ = result_of(Value.of_field(left), operator, Value.of_field(right))
  _ = apply_unary(unary, Value.of_field(left)) catch _ { return }
}
