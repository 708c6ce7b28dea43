// A script after parsing. README.md describes the language.
import /src/record { Scalar }
import /src/script { Access }
import ./parser

pub table Operator | symbol: Str {
  either           | "or"
  both             | "and"
  equal            | "=="
  unequal          | "!="
  at_most          | "<="
  at_least         | ">="
  less             | "<"
  greater          | ">"
  add              | "+"
  subtract         | "-"
  multiply         | "*"
  divide           | "/"
  remainder        | "%"
}

pub type Unary = negate | invert | length | to_text

// A variable's place on the stack of those in scope.
pub type Slot = Size

pub type Expression =
  | constant(Scalar?)
  | variable(Slot)
  | new_record
  | old_record
  | action
  | field(Expression, Text)
  | unary(Unary, Expression)
  | get(Text, Expression)
  | all(Text)
  | find(Text, Setting)
  | create(Text, List<Setting>)
  | update(Text, Expression, List<Setting>)
  | delete(Text, Expression)
  // Operators of one precedence, applied from the left. As a list, a long sum isn't a deep tree.
  | chain(Expression, List<Link>)

pub data Link { operator: Operator, operand: Expression }

// A field and a value for it, as in `stock: 0`.
pub data Setting { field: Text, value: Expression }

pub data Statement { line: Int, command: Command }

pub type Command =
  | declare(Text, Expression)
  | assign(Text, Slot, Expression)
  | adjust(Text, Expression)
  | choose(List<Branch>, List<Statement>)
  | repeat(Branch)
  | for_each(Text, Expression, List<Statement>)
  | write(Expression)  // A create, update or delete whose result isn't used.
  | refuse(Expression)
  | log(Expression)
  | leave_loop
  | leave_script

pub data Branch { line: Int, condition: Expression, body: List<Statement> }

// Something that a script takes for granted, which depends on how it's attached.
pub type Need =
  | own_field(Text)
  | field_of_any(Text)  // It's read through a variable or a call, so its type isn't worked out.
  | to_read_record      // It reads a field or the id of `record`, which mustn't be null.
  | to_read_old
  | to_adjust(Text)
  | to_create(type_name: Text, given: List<Text>)
  | grant(Access, Text)
  | field(type_name: Text, name: Text)

pub data NeedAt { line: Int, need: Need }

pub data Program { source: Text, body: List<Statement>, needs: List<NeedAt> }

// Only the source is stored or sent, and it's parsed again when the server starts. So the language
// has to go on accepting every script that it once did.
pub Program is StandIn {
  fn stand_in(self) -> Text { @source }

  fn from_stand_in(take source: Text) -> Program? {
    parser.parse(source) catch _ { return none }
  }
}
