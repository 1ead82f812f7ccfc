// One call, without its connection. The picker suggests cars, but a car only becomes the proposal
// if the ledger allows it.
import ./ledger { Ledger, is_worth_asking }
import ./picker { Attempts, Picker, Reason, default_attempts }
import ./plan { Car, Invalid, Option, Pair, Plan }
import ./search { Shortage }

// Every refused car has to be remembered, so this bounds a call's memory.
const default_max_refusals = 100_000

pub type Ending =
  | finished  // Every pair is covered or was set aside.
  | stopped   // The caller had had enough.
  | too_many_refusals

pub type Call {
  pub readonly ledger: Ledger,
  pub readonly proposal: Car? = none,  // the car that the caller has to accept or refuse
  pub readonly ending: Ending? = none,
  picker: Picker,
  max_refusals: Int = default_max_refusals,
}
  // A proposal has no forbidden pairing, covers a new pair, and has never been refused.
  claim if @proposal is some(car) { is_worth_asking(@ledger, car) }

  // A refusal is never forgotten, and the plan never changes.
  claim every method { @ledger.refused.has_all(old @ledger.refused) }
  claim every method { identical(@ledger.plan, old @ledger.plan) }

pub fn Call.new(take plan: Plan, attempts: Attempts = default_attempts) -> Call {
  claim identical(result.ledger.plan, plan) and result.ledger.accepted.is_empty()

  Call { picker: Picker(plan, attempts), ledger: Ledger(plan) }
}

// Does a short piece of work, after which there may be a proposal or an ending.
pub fn Call.advance(edit self) {
  require @proposal is none and @ending is none
  claim identical(@ledger, old @ledger)

  if @ledger.refused.size >= @max_refusals {
    @ending = :too_many_refusals
    return
  }

  match @picker.pick(@ledger) {
    :car(car) => {
      if not @ledger.may_propose(car) { panic("the picker chose a car that can't be proposed") }
      @proposal = car
    }
    :set_aside => {}
    :finished => @ending = :finished
  }
}

// The proposal is neither accepted nor refused.
pub fn Call.stop(edit self) {
  claim identical(@ledger, old @ledger)

  @proposal = none
  @ending = :stopped
}

pub fn Call.accept(edit self) {
  claim old @proposal is some(car) and @ledger.accepted == old @ledger.accepted + [car]

  car = @proposal.take() else panic("there is no proposal to accept")
  @ledger.accept(car)
  @picker.note_accepted(car)
}

// `lacking` may name an option or a pair in the proposal that the caller can't supply in any car.
pub fn Call.refuse(edit self, lacking: [Option] = []) {
  claim if succeeds { old @proposal is some(car) and @ledger.refused.has(car) }
  claim if fails { identical(self, old self) }
  claim @ledger.accepted == old @ledger.accepted

  car = @proposal else panic("there is no proposal to refuse")
  match shortage_in(car, lacking) {
    some(shortage) => @picker.note_shortage(shortage)
    none => @picker.note_unexplained_refusal(car)
  }

  @ledger.refuse(car)
  @proposal = none
}

fn shortage_in(car: Car, lacking: [Option]) -> Shortage? {
  if not lacking.all(option => car.has(option)) {
    fail Invalid { message: "lacking may only name options of the proposed car" }
  }

  match lacking {
    [] => none
    [option] => :option(option)
    [a, b] => :pair(Pair(a, b))
    else => fail Invalid { message: "lacking may name at most two options" }
  }
}

pub data Gap { pair: Pair, reason: Reason }

pub fn Call.gaps(self) -> List<Gap> {
  claim result.size == @ledger.missing.size
  claim every pair: Pair {
    result.any(gap => gap.pair == pair) == @ledger.missing.has(pair)
  }

  pairs = @ledger.missing.keys().sorted_by(pair => (pair.low, pair.high))
  pairs.map(pair => Gap { pair, reason: @picker.reason(pair) })
}
