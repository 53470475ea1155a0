// Keeps track of the calls that are under way, so that one can have the servers to itself.
import tasks

const ended = tasks.Notify.new()

shared port Traffic = Calls { try_start, end }
default Traffic = Calls {}

type Calls {
  under_way: Size = 0,
  is_reserved: Bool = false,  // whether the one that's under way has to stay alone
  is_crowded: Bool = false,   // whether there have been two at once since there were none
}

fn Calls.try_start(edit self, alone: Bool) -> Bool {
  if @is_reserved or (alone and @under_way > 0) { return false }
  @is_reserved = alone
  @is_crowded = @under_way > 0
  @under_way += 1
  true
}

// Returns whether the call was alone from start to end.
fn Calls.end(edit self) -> Bool {
  @under_way -= 1
  @is_reserved = false
  ended.wake_all()
  not @is_crowded
}

// Runs `call` beside any others, and returns whether there were none. It isn't run if the task is
// canceled before its turn.
pub fn among_others(call: fn()) -> Bool {
  if not ended.wait_until(() => Traffic.try_start(false)) { return false }
  call()
  Traffic.end()
}

// Runs `calls` once no other is under way, and holds the others back until it returns. It isn't run
// if the task is canceled before its turn.
pub fn alone(calls: fn()) {
  if not ended.wait_until(() => Traffic.try_start(true)) { return }
  calls()
  _ = Traffic.end()
}
