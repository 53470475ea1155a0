shared port History = Events { add, list }

type Events { so_far: List<Text> = [] }

fn Events.add(edit self, take event: Text) { @so_far.push(event) }

fn Events.list(self) -> List<Text> { @so_far }

fn pretend_call(number: Int) {
  History.add("start {number}")
  _ = tasks.sleep(Duration.from_ms(10 * number))
  History.add("end {number}")
}

// Whether no other call was under way at any time during this one.
fn had_no_company(events: [Text], number: Int) -> Bool {
  start = events.find("start {number}") else panic("every call is made")
  events[start + 1] == "end {number}"
    and 2 * events[..start].count(event => event.starts_with("end")) == start
}

test "a call that asks to be alone is, and no other is wrongly told that it was"
    with History = Events {} {
  wants_to_be_alone = List.filled_by(4, _ => each(false, true))
  were_alone = simulate(only: [], () => tasks.map_index(4, number => {
    _ = tasks.sleep(Duration.from_ms(7 * number))
    if not wants_to_be_alone[number] { return among_others(() => pretend_call(number)) }
    alone(() => pretend_call(number))
    true
  }))

  for number, was_alone in were_alone {
    if was_alone { expect had_no_company(History.list(), number) }
  }

  expect History.list().size == 8
}
