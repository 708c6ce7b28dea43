// Reads a script's source, by recursive descent. Variables are resolved here too.
import scan
import /src/problem
import /src/record { ShortText }
import /src/schema { Name, name_characters }
import /src/script { Access }
import ./syntax {
  Branch, Command, Expression, Link, Need, NeedAt, Operator, Program, Setting, Slot, Statement,
  Unary,
}

// How deeply blocks may nest, and expressions within them. It keeps a run within its stack.
const max_nesting = 32

const text_stops = ascii_set("\"\\\n")

const reserved_words: List<Text> = [
  "action", "all", "and", "break", "create", "delete", "else", "false", "find", "for", "get", "if",
  "in", "len", "let", "log", "not", "null", "old", "or", "record", "refuse", "return", "text",
  "true", "update", "while",
]

type Parser {
  input: scan.Scanner,
  lines: scan.LineIndex,
  variables: List<Text> = [],  // Those in scope, by slot.
  is_in_loop: Bool = false,
  needs: List<NeedAt> = [],
}

pub fn parse(source: Str) -> Program {
  var parser = Parser {
    input: scan.new(source, scan.Comments { line: "#" }),
    lines: scan.LineIndex.new(source),
  }

  var body = List<Statement>()
  while parser.input.skip_to_token() is not none {
    statement = parser.statement() catch e {
      fail problem.invalid(match e {
        scan.ParseError(error) => "line {error.line}, column {error.column}: {error.message}"
        TooDeep(_) => "line {parser.line()}: this is nested too deeply"
      })
    }

    body.push(statement)
  }

  Program { source, body, needs: parser.needs }
}

fn Parser.line(self) -> Int { @lines.line_at(@input.offset()) }

fn Parser.need(edit self, take need: Need) { @needs.push(NeedAt { line: @line(), need }) }

fn Parser.eat_keyword(edit self, word: Str) -> Bool { @input.eat_keyword(word, name_characters) }

fn Parser.name(edit self, expected: Str) -> Name {
  _ = @input.skip_to_token()
  start = @input.offset()
  Name.of(@input.eat_word(name_characters)) else fail @input.error_at(start, "expected {expected}")
}

// Fails at the start of a word that has just been read.
fn Parser.error_at_word(self, word: Str, message: Str) -> scan.ParseError {
  @input.error_at(@input.offset() - word.size, message)
}

fn Parser.new_variable(edit self) -> Text {
  name = @name("a name for the variable")
  if reserved_words.has(name) { fail @error_at_word(name, "{name} is a reserved word") }
  if @variables.has(name) { fail @error_at_word(name, "{name} is already a variable") }
  name
}

fn Parser.slot_of(self, name: Str) -> Slot {
  @variables.find_where(each => each == name)
    else fail @error_at_word(name, "there is no variable called {name}")
}

// Statements

fn Parser.statement(edit self) -> Statement {
  word = @name("a statement")
  line = @line()
  command: Command = match word[..] {
    "let" => @declaration()
    "record" => @adjustment()
    "if" => @choice()
    "while" => :repeat(Branch { line, condition: @expression(), body: @loop_body() })
    "for" => @for_each()
    "create" | "update" | "delete" => :write(@record_call(word, :write))
    "refuse" => :refuse(@expression())
    "log" => :log(@expression())
    "break" if @is_in_loop => :leave_loop
    "break" => fail @error_at_word(word, "break is only for a loop")
    "return" => :leave_script
    _ if reserved_words.has(word) => fail @error_at_word(word, "expected a statement")
    else => :assign(word, @slot_of(word), @assigned_value())
  }

  Statement { line, command }
}

fn Parser.assigned_value(edit self) -> Expression {
  @input.expect_token("=")
  @expression()
}

fn Parser.declaration(edit self) -> Command {
  name = @new_variable()
  value = @assigned_value()
  @variables.push(name)
  :declare(name, value)
}

fn Parser.adjustment(edit self) -> Command {
  @input.expect_token(".")
  field = @name("a field")
  @need(:to_adjust(field))
  @need(:own_field(field))
  :adjust(field, @assigned_value())
}

fn Parser.choice(edit self) -> Command {
  var branches = List<Branch>()
  loop {
    branches.push(Branch { line: @line(), condition: @expression(), body: @block() })
    if not @eat_keyword("else") { return :choose(branches, []) }
    if not @eat_keyword("if") { return :choose(branches, @block()) }
  }
}

fn Parser.for_each(edit self) -> Command {
  name = @new_variable()
  if not @eat_keyword("in") { fail @input.error("expected in") }
  list = @expression()
  @variables.push(name)
  body = @loop_body()
  _ = @variables.pop()
  :for_each(name, list, body)
}

fn Parser.loop_body(edit self) -> List<Statement> {
  was_in_loop = replace(edit @is_in_loop, true)
  body = @block()
  @is_in_loop = was_in_loop
  body
}

fn Parser.block(edit self) -> List<Statement> {
  max_depth max_nesting

  @input.expect_token("\{")
  outer_count = @variables.size
  var body = List<Statement>()
  while not @input.eat_token("}") {
    if @input.is_at_end() { fail @input.error("expected }") }
    body.push(@statement())
  }

  @variables.truncate(outer_count)
  body
}

// Expressions

type Level = either | both | comparison | sum | product

// An operator comes before any other that it begins with, as <= does before <.
fn Level.operators(self) -> List<Operator> {
  match self {
    :either => [:either]
    :both => [:both]
    :comparison => [:equal, :unequal, :at_most, :at_least, :less, :greater]
    :sum => [:add, :subtract]
    :product => [:multiply, :divide, :remainder]
  }
}

fn Parser.expression(edit self) -> Expression {
  max_depth max_nesting

  @chain(:either)
}

// allow(may-not-terminate): it and `operand` go down a level each time, until `expression` is called.
fn Parser.chain(edit self, level: Level) -> Expression {
  first = @operand(level)
  var links = List<Link>()
  while @operator(level) is some(operator) {
    if level is :comparison and not links.is_empty() {
      fail @error_at_word(operator.symbol, "join two comparisons with and")
    }

    links.push(Link { operator, operand: @operand(level) })
  }

  if links.is_empty() { first } else { :chain(first, links) }
}

fn Parser.operator(edit self, level: Level) -> Operator? {
  is_word = level is :either | :both
  for operator in level.operators() {
    is_next = if is_word {
      @eat_keyword(operator.symbol)
    } else {
      @input.eat_token(operator.symbol)
    }

    if is_next { return operator }
  }

  none
}

fn Parser.operand(edit self, level: Level) -> Expression {
  match level {
    :either => @chain(:both)
    :both => if @eat_keyword("not") {
      :unary(:invert, @chain(:comparison))
    } else {
      @chain(:comparison)
    }
    :comparison => @chain(:sum)
    :sum => @chain(:product)
    :product => if @input.eat_token("-") { :unary(:negate, @term()) } else { @term() }
  }
}

// A field never holds a record, so one dot is all that there can be.
fn Parser.term(edit self) -> Expression {
  value = @primary()
  if not @input.eat_token(".") { return value }
  field = @name("a field")
  if field != "id" {
    is_own = value is :new_record | :old_record
    @need(if is_own { :own_field(field) } else { :field_of_any(field) })
  }

  if value is :new_record { @need(:to_read_record) }
  if value is :old_record { @need(:to_read_old) }
  :field(value, field)
}

fn Parser.primary(edit self) -> Expression {
  match @input.skip_to_token() {
    some('0'..='9') => return @number()
    some('"') => return @quoted_text()
    some('(') => return @in_parentheses()
    else => {}
  }

  word = @name("a value")
  match word[..] {
    "null" => :constant(none)
    "true" => :constant(some(:bool(true)))
    "false" => :constant(some(:bool(false)))
    "record" => :new_record
    "old" => :old_record
    "action" => :action
    "len" => :unary(:length, @in_parentheses())
    "text" => :unary(:to_text, @in_parentheses())
    "get" | "all" | "find" => @record_call(word, :read)
    "create" | "update" | "delete" => @record_call(word, :write)
    _ if reserved_words.has(word) => fail @error_at_word(word, "expected a value")
    else => :variable(@slot_of(word))
  }
}

fn Parser.in_parentheses(edit self) -> Expression {
  @input.expect_token("(")
  inner = @expression()
  @input.expect_token(")")
  inner
}

fn Parser.number(edit self) -> Expression {
  word = @input.eat_word(name_characters)
  number = word.to_int() else fail @error_at_word(word, "expected a whole number of up to 64 bits")
  :constant(some(:number(number)))
}

fn Parser.quoted_text(edit self) -> Expression {
  start = @input.offset()
  @input.expect_token("\"")
  var text = ""
  loop {
    text.add(@input.eat_until_one_of(text_stops))
    if @input.eat("\"") { break }
    if @input.eat(`\n`) {
      text.push('\n')
    } else if @input.eat(`\"`) {
      text.push('"')
    } else if @input.eat(`\\`) {
      text.push('\\')
    } else {
      fail @input.error(`expected a closing quote, or one of \" \\ and \n`)
    }
  }

  short = ShortText.of(text) else fail @input.error_at(start, "a text has at most 4,000 bytes")
  :constant(some(:text(short)))
}

// Record access

// The type is always a word in the source, so a script's needs are known before it runs.
fn Parser.record_call(edit self, function: Str, access: Access) -> Expression {
  line = @line()
  @input.expect_token("(")
  type_name = @name("a type")
  @need(:grant(access, type_name))
  call: Expression = match function {
    "get" => :get(type_name, @next_argument())
    "all" => :all(type_name)
    "find" => {
      @input.expect_token(",")
      :find(type_name, @setting(type_name))
    }
    "create" => {
      settings = @settings(type_name)
      @needs.push(NeedAt { line, need: :to_create(type_name, settings.map(each => each.field)) })
      :create(type_name, settings)
    }
    "update" => :update(type_name, @next_argument(), @settings(type_name))
    "delete" => :delete(type_name, @next_argument())
    else => panic("the caller matched the function's name")
  }

  @input.expect_token(")")
  call
}

fn Parser.next_argument(edit self) -> Expression {
  @input.expect_token(",")
  @expression()
}

fn Parser.settings(edit self, type_name: Str) -> List<Setting> {
  var settings = List<Setting>()
  while @input.eat_token(",") {
    setting = @setting(type_name)
    if settings.any(earlier => earlier.field == setting.field) {
      fail @input.error("{setting.field} is set twice")
    }

    settings.push(setting)
  }

  settings
}

fn Parser.setting(edit self, type_name: Str) -> Setting {
  field = @name("a field")
  @need(:field(type_name, field))
  @input.expect_token(":")
  Setting { field, value: @expression() }
}
