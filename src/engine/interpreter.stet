// Runs one script, by walking its tree. Every statement, expression and turn of a loop spends a
// step before it does anything. Nothing here catches a failure, so any failure ends the whole save.
import /src/language/syntax { Branch, Expression, Link, Setting, Statement }
import /src/language/value { Record, Value }
import /src/problem { Problem }
import /src/record { Edits, RecordKey }
import /src/script { Attached, Script }
import ./budget
import ./history { Round }
import ./proposal { Proposal }
import ./run { Place, Run, nothing_failed }
import ./sandbox
import ./trace { Adjustment, Assignment, Message, Start, Test }
import ./write { Write }

type Frame { script: Frozen<Script>, proposal: Proposal, variables: List<Value> = [] }
  claim every held in @variables { may_hold(@script.value, @proposal.change.key(), held) }

// Each record in the value is the one that set the script off, or is of a type that it was granted.
spec fn may_hold(script: Script, own: RecordKey, held: Value) -> Bool {
  match held {
    :record(found) => (found.type_name, found.id) == own or script.grants.has(found.type_name)
    :list(records) => every found in records.value { script.grants.has(found.type_name) }
    :null | :bool(_) | :number(_) | :text(_) => true
  }
}

// Where a statement sends control.
type Flow = next | leave_loop | leave_script

// Returns the proposal, as the script has adjusted it. Only a before script's is used.
pub fn run_script(
  edit run: Run,
  attached: Attached,
  take proposal: Proposal,
  edit round: ProofOnly<Round>,
) -> Proposal {
  proved require identical(round.change, proposal.change)
  claim terminates
  claim if succeeds { nothing_failed() }
  claim if succeeds { run.work_left() < (old run).work_left() }
  claim run.is_within_grants(old run, attached.script.value)
  claim if succeeds { run.follows(old run) }
  claim if succeeds { result.change.is_like(old proposal.change) }
  claim if succeeds {
    any run_block(_, _, body) returned _ { identical(body, attached.script.program.body) }
  }

  claim if succeeds {
    identical(round.scripts, old round.scripts + [attached])
      and identical(
        round.change,
        if attached.script.when is :before { result.change } else { old proposal.change },
      )
  }

  decreases (run.work_left(), 0)

  caller = replace(edit run.place, Place { script: attached.name, line: 1 })
  run.budget.spend(1)
  when = attached.script.when
  run.note(:start(Start {
    when,
    action: proposal.change.action(),
    type_name: proposal.change.type_name,
    id: proposal.change.id,
  }))

  var frame = Frame { script: attached.script, proposal }

  // allow(deep-input): the parser limits a script's nesting, and only two scripts run at a time,
  // since after scripts wait in a queue and before scripts can't write.
  _ = run_block(edit run, edit frame, attached.script.program.body)
  run.note(:end)
  run.place = caller
  round = proof_only(
    Round {
      change: if when is :before { frame.proposal.change } else { round.change },
      scripts: round.scripts + [attached],
    }
  )
  frame.proposal
}

fn run_block(edit run: Run, edit frame: Frame, body: [Statement]) -> Flow {
  // No statement is skipped, unless an earlier one has left the block.
  claim if succeeds and result is :next {
    every statement in body {
      any execute(_, _, done) returned :next { identical(done, statement) }
    }
  }

  claim if succeeds and result is not :next {
    any execute(_, _, _) returned flow { flow == result }
  }

  claim if succeeds { nothing_failed() }
  claim if succeeds { run.work_left() <= (old run).work_left() }
  claim identical(frame.script, old frame.script)
    and frame.proposal.change.is_like(old frame.proposal.change)
  claim run.is_within_grants(old run, frame.script.value)
  claim if succeeds { run.follows(old run) }
  decreases (run.work_left(), 1)

  outer_count = frame.variables.size
  var flow = Flow.next
  for statement in body {
    flow = execute(edit run, edit frame, statement)
    if flow is not :next { break }
  }

  frame.variables.truncate(outer_count)
  flow
}

fn execute(edit run: Run, edit frame: Frame, statement: Statement) -> Flow {
  claim if statement.command is :refuse(_) { fails }
  claim if succeeds { nothing_failed() }
  claim if succeeds { run.work_left() < (old run).work_left() }
  claim identical(frame.script, old frame.script)
    and frame.proposal.change.is_like(old frame.proposal.change)
  claim run.is_within_grants(old run, frame.script.value)
  claim if succeeds { run.follows(old run) }
  decreases (run.work_left(), 0)

  run.go_to_line(statement.line)
  run.budget.spend(1)
  match statement.command {
    :declare(name, expression) => {
      result = evaluate(edit run, frame, expression)
      note_variable(edit run, name, result)
      frame.variables.push(result)
    }
    :assign(name, slot, expression) => {
      result = evaluate(edit run, frame, expression)
      note_variable(edit run, name, result)
      frame.variables[slot] = result
    }
    :adjust(field, expression) => {
      result = evaluate(edit run, frame, expression)
      adjust(edit run, edit frame.proposal, field, result)
    }
    :choose(branches, otherwise) => {
      for branch in branches {
        if holds(edit run, frame, branch) { return run_block(edit run, edit frame, branch.body) }
      }

      return run_block(edit run, edit frame, otherwise)
    }
    :repeat(branch) => while holds(edit run, frame, branch) {
      decreases run.work_left()

      match run_block(edit run, edit frame, branch.body) {
        :next => {}
        :leave_loop => break
        :leave_script => return :leave_script
      }
    }
    :for_each(name, expression, body) => {
      list = evaluate(edit run, frame, expression)
      :list(records) = list else fail list.is_not("a list")
      for each in records.value {
        run.go_to_line(statement.line)
        run.budget.spend(1)
        note_variable(edit run, name, :record(each))
        frame.variables.push(:record(each))
        flow = run_block(edit run, edit frame, body)
        _ = frame.variables.pop()
        match flow {
          :next => {}
          :leave_loop => break
          :leave_script => return :leave_script
        }
      }
    }
    :write(call) => _ = evaluate(edit run, frame, call)
    :refuse(expression) => {
      fail Problem { reason: :refused, message: evaluate(edit run, frame, expression).as_words() }
    }
    :log(expression) => {
      message = evaluate(edit run, frame, expression).as_words()
      run.note(:log(Message { message }))
    }
    :leave_loop => return :leave_loop
    :leave_script => return :leave_script
  }

  :next
}

fn holds(edit run: Run, frame: Frame, branch: Branch) -> Bool {
  claim if succeeds { nothing_failed() }
  claim if succeeds { run.work_left() < (old run).work_left() }
  claim run.is_within_grants(old run, frame.script.value)
  claim if succeeds { run.follows(old run) }
  decreases (run.work_left(), 1)

  run.go_to_line(branch.line)
  is_true = evaluate(edit run, frame, branch.condition).as_bool()
  run.note(:test(Test { holds: is_true }))
  is_true
}

fn note_variable(edit run: Run, variable: Str, new_value: Value) {
  run.note(:set(Assignment { variable, value: new_value.as_words() }))
}

// This fails on a delete, which has no record to adjust. Attaching now refuses such a script, so
// only one that an earlier release stored gets that far.
fn adjust(edit run: Run, edit proposal: Proposal, field: Str, new_value: Value) {
  run.budget.spend(budget.row_cost(proposal.row()))
  scalar = new_value.as_field()
  run.draft.record_type(proposal.change.type_name).value.check_value(field, scalar)
  proposal.adjust(field, scalar, by: run.place)
  run.note(:adjust(Adjustment { field, value: scalar }))
}

fn evaluate(edit run: Run, frame: Frame, expression: Expression) -> Value {
  claim if succeeds {
    may_hold(frame.script.value, frame.proposal.change.key(), result)
  }

  claim if succeeds { nothing_failed() }
  claim if succeeds { run.work_left() < (old run).work_left() }
  claim run.is_within_grants(old run, frame.script.value)
  claim if succeeds { run.follows(old run) }
  claim if succeeds and expression is :get(type_name, _) | :all(type_name) | :find(type_name, _) {
    frame.script.grants.has(type_name)
  }

  // A write needs its grant even if it changes nothing, since it returns the record.
  claim if succeeds
      and expression is :create(type_name, _) | :update(type_name, _, _) | :delete(type_name, _) {
    frame.script.when is :after and frame.script.grants.get(type_name) is some(:write)
  }

  decreases (run.work_left(), 0)

  run.budget.spend(1)
  change = frame.proposal.change
  result: Value = match expression {
    :constant(scalar) => Value.of_field(scalar)
    :variable(slot) => frame.variables[slot]
    :new_record => Value.of_record(change.type_name, change.id, change.after)
    :old_record => Value.of_record(change.type_name, change.id, change.before)
    :action => :text(change.action().name)
    :field(owner, name) => {
      found = evaluate(edit run, frame, owner)
      field_of(run, found, name)
    }
    :unary(operator, operand) => value.apply_unary(operator, evaluate(edit run, frame, operand))
    :get(type_name, id) => {
      number = evaluate(edit run, frame, id).as_number()
      sandbox.get(edit run, frame.script.value, type_name, number)
    }
    :all(type_name) => sandbox.all(edit run, frame.script.value, type_name)
    :find(type_name, setting) => {
      wanted = evaluate(edit run, frame, setting.value).as_field()
      sandbox.find(edit run, frame.script.value, type_name, setting.field, wanted)
    }
    :create(type_name, settings) => {
      edits = evaluate_settings(edit run, frame, settings)
      sandbox.write(edit run, frame.script.value, Write.create(type_name, edits))
    }
    :update(type_name, id, settings) => {
      number = evaluate(edit run, frame, id).as_number()
      edits = evaluate_settings(edit run, frame, settings)
      sandbox.write(edit run, frame.script.value, Write.update(type_name, number, edits))
    }
    :delete(type_name, id) => {
      number = evaluate(edit run, frame, id).as_number()
      sandbox.write(edit run, frame.script.value, Write.delete(type_name, number))
    }
    :chain(first, links) => evaluate_chain(edit run, frame, first, links)
  }

  run.budget.spend(budget.value_cost(result))
  result
}

fn evaluate_chain(edit run: Run, frame: Frame, first: Expression, links: [Link]) -> Value {
  claim if succeeds {
    may_hold(frame.script.value, frame.proposal.change.key(), result)
  }

  claim if succeeds { nothing_failed() }
  claim if succeeds { run.work_left() <= (old run).work_left() }
  claim run.is_within_grants(old run, frame.script.value)
  claim if succeeds { run.follows(old run) }
  decreases (run.work_left(), 1)

  var left = evaluate(edit run, frame, first)
  for link in links {
    if value.is_settled(link.operator, left) { break }
    run.budget.spend(budget.value_cost(left))
    left = value.apply(link.operator, left, evaluate(edit run, frame, link.operand))
  }

  left
}

fn evaluate_settings(edit run: Run, frame: Frame, settings: [Setting]) -> Edits {
  claim if succeeds { nothing_failed() }
  claim if succeeds { run.work_left() <= (old run).work_left() }
  claim run.is_within_grants(old run, frame.script.value)
  claim if succeeds { run.follows(old run) }
  decreases (run.work_left(), 1)

  var edits = Edits()
  for setting in settings {
    edits[setting.field] = evaluate(edit run, frame, setting.value).as_field()
  }

  edits
}

fn field_of(run: Run, owner: Value, name: Str) -> Value {
  :record(found) = owner else fail owner.is_not("a record")
  if name == "id" { return :number(found.id) }
  if found.row.value.get(name) is some(scalar) { return Value.of_field(scalar) }

  // A misspelled field mustn't pass for one that's null.
  _ = run.draft.record_type(found.type_name).value.field(name)
  :null
}
