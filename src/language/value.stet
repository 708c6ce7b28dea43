// The values that a script works with, and its operators. Nothing is converted unless the script
// asks, and arithmetic is exact or else fails.
import /src/problem
import /src/record { Row, Scalar, ShortText }
import ./syntax { Operator, Unary }

// A record as it was when the script read it.
pub data Record { type_name: Text, id: Int, row: Row }

pub type Value =
  | null
  | bool(Bool)
  | number(Int)
  | text(ShortText)
  | record(Record)
  | list(Frozen<List<Record>>)

pub fn Value.of_field(field: Scalar?) -> Value {
  match field {
    none => :null
    some(:bool(flag)) => :bool(flag)
    some(:number(number)) => :number(number)
    some(:text(text)) => :text(text)
  }
}

pub fn Value.of_record(type_name: Str, id: Int, row: Row?) -> Value {
  :record(Record { type_name, id, row: row else return :null })
}

pub fn Value.as_field(self) -> Scalar? {
  match self {
    :null => none
    :bool(flag) => some(:bool(flag))
    :number(number) => some(:number(number))
    :text(text) => some(:text(text))
    :record(_) | :list(_) => fail @is_not("a value for a field")
  }
}

pub fn Value.as_bool(self) -> Bool {
  :bool(flag) = self else fail @is_not("true or false")
  flag
}

pub fn Value.as_number(self) -> Int {
  :number(number) = self else fail @is_not("a number")
  number
}

pub fn Value.is_not(self, expected: Str) -> problem.Problem {
  problem.script_failed("expected {expected}, but got {@kind()}")
}

fn Value.kind(self) -> Str {
  match self {
    :null => "null"
    :bool(_) => "a bool"
    :number(_) => "a number"
    :text(_) => "a text"
    :record(_) => "a record"
    :list(_) => "a list"
  }
}

// What `text`, `log` and `refuse` make of a value.
pub fn Value.as_words(self) -> Text {
  match self {
    :null => "null"
    :bool(flag) => "{flag}"
    :number(number) => "{number}"
    :text(text) => text
    :record(found) => "{found.type_name} {found.id}"
    :list(records) => records.value.size.with_noun("record", "records")
  }
}

pub fn apply_unary(operator: Unary, operand: Value) -> Value {
  match operator {
    :negate => :number(calculate(:subtract, 0, operand.as_number()))
    :invert => :bool(not operand.as_bool())
    :to_text => short_text(operand.as_words())
    :length => match operand {
      :text(text) => :number(text.char_count())
      :list(records) => :number(records.value.size)
      else => fail operand.is_not("a text or a list")
    }
  }
}

// Returns true if `and` or `or` has its answer from the left side alone.
pub fn is_settled(operator: Operator, left: Value) -> Bool {
  match operator {
    :either => left.as_bool()
    :both => not left.as_bool()
    else => false
  }
}

pub fn apply(operator: Operator, left: Value, right: Value) -> Value {
  match operator {
    :either => :bool(left.as_bool() or right.as_bool())
    :both => :bool(left.as_bool() and right.as_bool())
    :equal => :bool(is_equal(left, right))
    :unequal => :bool(not is_equal(left, right))
    :less => :bool(is_less(left, right))
    :greater => :bool(is_less(right, left))
    :at_most => :bool(not is_less(right, left))
    :at_least => :bool(not is_less(left, right))
    :add => match left {
      :text(first) => {
        :text(second) = right else fail right.is_not("a text")
        short_text(first + second)
      }
      else => :number(calculate(:add, left.as_number(), right.as_number()))
    }
    :subtract => :number(calculate(:subtract, left.as_number(), right.as_number()))
    :multiply => :number(calculate(:multiply, left.as_number(), right.as_number()))
    :divide => :number(calculate(:divide, left.as_number(), right.as_number()))
    :remainder => :number(calculate(:remainder, left.as_number(), right.as_number()))
  }
}

fn short_text(take text: Text) -> Value {
  :text(ShortText.of(text) else fail problem.script_failed("a text has at most 4,000 bytes"))
}

// Anything may be compared with null. Any other mix is far likelier a mistake than a false.
fn is_equal(left: Value, right: Value) -> Bool {
  match (left, right) {
    (:null, _) => right is :null
    (_, :null) => false
    (:bool(a), :bool(b)) => a == b
    (:number(a), :number(b)) => a == b
    (:text(a), :text(b)) => a == b
    else => fail problem.script_failed("can't compare {left.kind()} with {right.kind()}")
  }
}

fn is_less(left: Value, right: Value) -> Bool {
  match (left, right) {
    (:number(a), :number(b)) => a < b
    (:text(a), :text(b)) => a < b
    else => fail problem.script_failed("can't put {left.kind()} and {right.kind()} in order")
  }
}

type Arithmetic = add | subtract | multiply | divide | remainder

// The answer with no limit on its size, if there is one.
spec fn true_answer(operator: Arithmetic, a: Int, b: Int) -> Int? {
  match operator {
    :add => a + b
    :subtract => a - b
    :multiply => a * b
    :divide => if b == 0 { none } else { a / b }
    :remainder => if b == 0 { none } else { a % b }
  }
}

fn calculate(operator: Arithmetic, a: Int, b: Int) -> Int {
  claim if true_answer(operator, a, b) is some(answer)
      and Int.min_value() <= answer <= Int.max_value() {
    succeeds and result == answer
  } else {
    fails
  }

  if b == 0 and operator is :divide | :remainder { fail problem.script_failed("division by zero") }
  exact: i128 = match operator {
    :add => i128(a) + b
    :subtract => i128(a) - b
    :multiply => i128(a) * b
    :divide => i128(a) / b
    :remainder => i128(a) % b
  }

  Int.of(exact) else fail problem.script_failed("the result doesn't fit in 64 bits")
}
