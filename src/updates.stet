// The only state that calls share: which updates have a call open.
import shared_state { SharedState, Table, Visitor }

pub locked port Updates = SharedState<State>

pub type State {
  holders: Table<Text, Int> = Table(),  // for each update with an open call, its hold's id
  last_id: Int = 0,
}

fn State.visit_tables(edit self, edit visitor: Visitor) { @holders.visit(edit visitor) }

pub fn new() -> SharedState<State> { shared_state.new(State {}, State.visit_tables) }

// The right to run an update's call. It's released however the call ends.
pub unique type Hold { update: Text, id: Int } cleanup release(update, id)

// Returns none if the update already has a call open.
pub fn hold(update: Str) -> Hold? {
  id = try shared_state.change(Updates, (state, _) => state.hold(update))
  Hold { update, id }
}

// Releases the hold now, by dropping it.
pub fn Hold.end(take self) {}

fn release(update: Str, id: Int) {
  shared_state.change(Updates, (state, _) => state.release(update, id))
}

fn State.hold(edit self, update: Str) -> Int? {
  claim (result is none) == (old @holders).has(update)
  claim @holders.has(update)

  // A new hold gets an id that no earlier one had, and a refused one changes nothing.
  claim if result is some(id) { @holders.get(update) == id and old @last_id < id == @last_id }
  claim if result is none { identical(self, old self) }
  claim leaves_others_alone(old self, self, update)

  if @holders.has(update) { return none }
  @last_id += 1
  @holders.put(update, @last_id)
  @last_id
}

// A cleanup may run twice, so it goes by the id, and can't release a later call's hold.
fn State.release(edit self, update: Str, id: Int) {
  claim if (old @holders).get(update) == id {
    not @holders.has(update)
  } else {
    identical(self, old self)
  }

  claim @last_id == old @last_id
  claim leaves_others_alone(old self, self, update)

  if @holders.get(update) == id { @holders.remove(update) }
}

spec fn leaves_others_alone(before: State, after: State, update: Str) -> Bool {
  every other: Text {
    other == update or after.holders.get(other) == before.holders.get(other)
  }
}

test "releasing a hold twice doesn't release the next one" {
  var state = State {}
  first = state.hold("ota-1") else panic("it's free")
  state.release("ota-1", first)
  expect state.hold("ota-1") is not none
  state.release("ota-1", first)
  expect state.hold("ota-1") is none
}

test "holding and releasing one update leaves another as it was" {
  var state = State {}
  first = state.hold("ota-1") else panic("it's free")
  second = state.hold("ota-2") else panic("it's free")
  state.release("ota-1", second)
  expect state.hold("ota-1") is none
  state.release("ota-1", first)
  expect state.hold("ota-2") is none and state.hold("ota-1") is not none
}
