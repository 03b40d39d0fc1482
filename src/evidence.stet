// A comparison of one simulation with one recording, and what people have decided about it.
import error
import json { Json }
import server/store
import ./access { Stamp }
import ./conditions { CaseKey, Condition }
import ./criteria { Criteria }
import ./findings { Findings }
import ./recordings { Recordings }
import ./units { Reason }
import ./withdrawals { Retraction, Withdrawal, check_not_withdrawn }

pub type Verdict = accept | reject
pub data Ruling { verdict: Verdict, reason: Reason, by: Stamp }
pub Ruling is Json

pub data Comparison {
  model: Text,
  recording: Text,
  condition: Condition,
  criteria: Criteria,  // as they were when it was submitted
  findings: Findings,
  submitted: Stamp,
  rulings: Map<Int, Ruling> = Map(),   // by position in `findings.items`
  own_withdrawal: Withdrawal? = none,  // `withdrawal` also finds its recording's
  retracted: Retraction? = none,
}

// Saved rows have the field's earlier name.
pub Comparison is store.Row { own_withdrawal as "withdrawn" }

pub type Comparisons = store.Table<Text, Comparison, store.InMemory, ComparisonIndexes>

pub data ComparisonIndexes { model: store.Index<Text>, case: store.Index<CaseKey> }

pub ComparisonIndexes is store.Indexes<Text, Comparison> {
  fn add_keys(edit self, _id: Text, comparison: Comparison) {
    @model.add(comparison.model)
    @case.add(comparison.condition.key(comparison.model))
  }
}

// `incomplete` means that part of the run wasn't recorded or wasn't simulated.
pub type Status = accepted | awaiting_rulings | rejected | incomplete | withdrawn | retracted
pub Status is Json

// What a comparison's stretches and rulings come to, whether or not it still counts.
pub type Outcome = accepted | awaiting_rulings | rejected | incomplete

// Ask this to learn whether a comparison is withdrawn, which it may be by itself or with its
// recording. If it's both, its own came first.
pub fn Comparison.withdrawal(self, recordings: Recordings) -> Withdrawal? {
  claim (result is not none) == @is_withdrawn(recordings)

  if @own_withdrawal is not none { @own_withdrawal } else { recordings.get(@recording)?.withdrawn }
}

// The same question, as claims put it.
pub spec fn Comparison.is_withdrawn(self, recordings: Recordings) -> Bool {
  @own_withdrawal is not none or recordings.row(@recording)?.withdrawn is not none
}

pub fn Comparison.status(self, recordings: Recordings) -> Status {
  spec stands = not @is_withdrawn(recordings) and @retracted is none

  claim (result is :accepted) == (stands and @is_all_accepted())
  claim (result is :rejected | :awaiting_rulings) == (stands and @has_unaccepted_stretch())
  claim (result is :rejected) == (stands and @has_rejected_stretch())
  claim (result is :withdrawn) == @is_withdrawn(recordings)
  claim (result is :retracted) == (not @is_withdrawn(recordings) and @retracted is not none)

  if @withdrawal(recordings) is not none { return :withdrawn }
  if @retracted is not none { return :retracted }
  match @outcome() {
    :accepted => :accepted
    :awaiting_rulings => :awaiting_rulings
    :rejected => :rejected
    :incomplete => :incomplete
  }
}

pub fn Comparison.outcome(self) -> Outcome {
  claim (result is :accepted) == @is_all_accepted()
  claim (result is :rejected | :awaiting_rulings) == @has_unaccepted_stretch()
  claim (result is :rejected) == @has_rejected_stretch()

  if @findings.too_many_stretches { return :rejected }

  var is_waiting = false, has_hole = false
  for number, item in @findings.items {
    match (item.stretch.kind, @rulings.get(number)?.verdict) {
      (:gap | :not_simulated, _) => has_hole = true
      (:outside_band | :outside_average, none) => is_waiting = true
      (:outside_band | :outside_average, some(:reject)) => return :rejected
      (:outside_band | :outside_average, some(:accept)) => {}
    }
  }

  if is_waiting { :awaiting_rulings } else if has_hole { :incomplete } else { :accepted }
}

// It has no gap, and each stretch has a ruling of its own that accepts it.
pub spec fn Comparison.is_all_accepted(self) -> Bool {
  not @findings.too_many_stretches and every number, item in @findings.items {
    item.stretch.kind is :outside_band | :outside_average
      and @rulings.get(number)?.verdict == :accept
  }
}

pub spec fn Comparison.has_unaccepted_stretch(self) -> Bool {
  @findings.too_many_stretches or any number, item in @findings.items {
    item.stretch.kind is :outside_band | :outside_average
      and @rulings.get(number)?.verdict != :accept
  }
}

// Stretches that are too many to rule on count as rejected.
pub spec fn Comparison.has_rejected_stretch(self) -> Bool {
  @findings.too_many_stretches or any number, item in @findings.items {
    item.stretch.kind is :outside_band | :outside_average
      and @rulings.get(number)?.verdict == :reject
  }
}

pub fn Comparison.rule(edit self, number: Int, ruling: Ruling, recordings: Recordings) {
  // A ruling settles one stretch and no other.
  claim if succeeds { @rulings.get(number) == ruling }
  claim every other: Int {
    other == number or @rulings.get(other) == (old @rulings).get(other)
  }

  item = error.found(@findings.items.get(number))
  check_not_withdrawn(@withdrawal(recordings))
  if not item.stretch.kind.needs_ruling() {
    fail error.conflict("there's no data here to rule on", code: "no_data")
  }

  if @rulings.has(number) {
    fail error.conflict("it already has a ruling", code: "already_ruled")
  }

  @rulings[number] = ruling
}

pub fn Comparison.withdraw(edit self, withdrawal: Withdrawal, recordings: Recordings) {
  check_not_withdrawn(@withdrawal(recordings))
  @own_withdrawal = withdrawal
}

pub fn Comparison.retract(edit self, retraction: Retraction, recordings: Recordings) {
  claim succeeds
    == (retraction.by.member == @submitted.member
      and not (old self).is_withdrawn(recordings)
      and old @retracted is none)
  claim self == if succeeds { Comparison { ..old self, retracted: retraction } } else { old self }

  if retraction.by.member != @submitted.member {
    fail error.forbidden("only the member who submitted it may retract it", code: "not_allowed")
  }

  check_not_withdrawn(@withdrawal(recordings))
  if @retracted is not none {
    fail error.conflict("it has been retracted", code: "retracted")
  }

  @retracted = retraction
}
