// These tests break each of the store's rules on purpose. No upload does, so nothing else would
// notice if one were weakened.
import ./episode { Panel }

fn one_panel(bytes: Int) -> Episode { Episode { panels: [Panel { height: 10, bytes }] } }

// Ann's session is open and Bo's is closed. Each has one batch.
fn sample_state() -> State {
  var sample = State {}
  sample.add_episode("tower", one_panel(10))
  for session in ["ann", "bo"] {
    sample.open(SessionId { episode: "tower", session }, 10)
    sample.add_events(SessionId { episode: "tower", session }, 1, [:cached(0)])
  }

  sample.close(SessionId { episode: "tower", session: "bo" }, 1, 100)
  sample
}

fn is_allowed(make_edit: fn(edit State)) -> Bool {
  before = sample_state()
  var after = copy before, tx = saved_state.fake_tx("", Moment.epoch())
  make_edit(edit after)
  saved_state.run_rules(before, after, edit tx)
  tx.broken_rule is none
}

fn State.force_batch(edit self, name: Name, number: Int) {
  @batches.put(("tower", name, number), Batch { events: [] })
}

fn State.force_session(edit self, name: Name, change: fn(edit Session)) {
  expect @sessions.update(("tower", name), change)
}

test "an episode or a batch can't be changed or removed" {
  expect is_allowed(state => state.episodes.put("other", one_panel(11)))
  expect not is_allowed(state => state.episodes.put("tower", one_panel(11)))
  expect not is_allowed(state => state.episodes.remove("tower"))
  expect not is_allowed(state => state.force_batch(each("ann", "bo"), 1))
  expect not is_allowed(state => state.batches.remove(("tower", each("ann", "bo"), 1)))
}

test "a closed session can't be changed" {
  expect is_allowed(state => state.force_session("ann", session => session.end = 200))
  expect not is_allowed(state => state.force_session("bo", session => session.end = 200))
  expect not is_allowed(state => state.force_session("bo", session => session.end = none))
}

test "a batch can be added only as an open session's next, and has to be counted" {
  name: Name = each("ann", "bo")
  number = each(0, 2, 3)
  count = each(0..4)
  was_allowed = is_allowed(state => {
    state.force_batch(name, number)
    state.force_session(name, session => session.batches = count)
  })

  expect was_allowed == (name == "ann" and number == 2 and count == 2)
  expect not is_allowed(state => state.force_batch("nobody", 1))
}

test "a session can't be removed, change its screen or miscount its batches" {
  expect not is_allowed(state => state.sessions.remove(("tower", each("ann", "bo"))))
  expect not is_allowed(state => state.force_session("ann", session => session.screen = 11))
  expect not is_allowed(
    state => state.force_session("ann", session => session.batches = each(0, 2))
  )
  expect is_allowed(state => state.sessions.put(("tower", "cy"), Session { screen: 1 }))
  expect not is_allowed(state => state.sessions.put(("tower", "cy"), Session {
    screen: 1,
    batches: 1,
  }))
}
