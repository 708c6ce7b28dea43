// What a save has done so far. Only proofs use this, so none of it is kept as the server runs.
import /src/record { Change, RecordKey, Row }
import /src/script { Attached, Phase }
import /src/state { State }
import ./draft { Commit, Draft, are_scripts_for }

// A write, and the scripts of one phase that have run to their end for it. Only `run_script` adds
// one.
pub spec data Round { change: Change, scripts: List<Attached> = [] }

pub spec data History {
  before: List<Round> = [],  // One for each write, even if it changed nothing.
  taken: List<Change> = [],  // The writes that have left the queue.
  after: List<Round> = [],   // One for each of those whose scripts have all ended.
  asked: List<Change> = [],  // The person's own writes, once all that they set off has ended.
  checks: List<Round> = [],  // One for each record whose checks have all passed.
}

pub spec fn History.with_write(self, round: Round) -> History {
  History { ..self, before: @before + [round] }
}

// The writes that changed something, in order.
pub spec fn History.changes(self) -> [Change] {
  @before.map(round => round.change).filter(change => change.after != change.before)
}

// Each of these writes has had all of its scripts of this phase, in their order.
pub spec fn are_complete(rounds: [Round], saved: State, phase: Phase) -> Bool {
  every round in rounds { are_scripts_for(round.scripts, saved, round.change, phase) }
}

// A record as these changes leave it.
pub spec fn row_after(changes: [Change], saved: State, key: RecordKey) -> Row? {
  last = changes.last() else return saved.records.row(key)
  if last.key() == key { last.after } else { row_after(changes[..changes.size - 1], saved, key) }
}

// The draft has just the history's writes. Each has had its before scripts, and has joined the
// queue if it changed something.
pub spec fn History.accounts_for(self, draft: Draft, waiting: Deque<Change>) -> Bool {
  opaque

  are_complete(@before, draft.saved, :before)
    and identical(@taken + waiting.into_list(), @changes())
    and every key: RecordKey {
      identical(draft.row(key), row_after(@changes(), draft.saved, key))
    }
}

// One more write keeps that true. It goes into the draft and the queue if it changes something.
pub proof fn write_is_accounted_for(
  history: History,
  round: Round,
  was: (Draft, Deque<Change>),
  now: (Draft, Deque<Change>),
) {
  require history.accounts_for(was.0, was.1), identical(now.0.saved, was.0.saved)
  require are_scripts_for(round.scripts, was.0.saved, round.change, :before)
  require if round.change.after == round.change.before {
    identical(now.1.into_list(), was.1.into_list())
      and every key: RecordKey { identical(now.0.row(key), was.0.row(key)) }
  } else {
    identical(now.1.into_list(), was.1.into_list() + [round.change]) and every key: RecordKey {
      identical(
        now.0.row(key),
        if key == round.change.key() { round.change.after } else { was.0.row(key) },
      )
    }
  }

  claim history.with_write(round).accounts_for(now.0, now.1)
}

// Every write has had all of its before scripts. Each that changed something has then had all of
// its after scripts, in the order of the writes.
pub spec fn History.skips_no_script(self, saved: State) -> Bool {
  are_complete(@before, saved, :before)
    and are_complete(@after, saved, :after)
    and identical(@after.map(round => round.change), @changes())
}

// The commit leaves each record as the last write to it did, and no others differ.
pub spec fn History.adds_up_to(self, commit: Commit, saved: State) -> Bool {
  every key: RecordKey {
    written = row_after(@changes(), saved, key)
    if commit.changes.get(key) is some(change) {
      identical(change.after, written)
    } else {
      saved.records.row(key) == written
    }
  }
}

// Each record that the commit changes has passed all of its checks, in the commit's order. They
// were given the stored record as `old`, and the one that will be stored as `record`.
pub spec fn History.has_checked(self, commit: Commit, saved: State) -> Bool {
  are_complete(@checks, saved, :check)
    and identical(@checks.map(round => round.change), commit.changes.values())
    and every key, change in commit.changes {
      change.key() == key and identical(change.before, saved.records.row(key))
    }
}
