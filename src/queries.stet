// Answers the publisher. The long work is done on another thread, so that uploads go on meanwhile.
import cores
import error
import server/listener
import server/marks
import server/store
import ./comparison { Comparison }
import ./loading { Plan }
import ./names { Name, SessionId }
import ./protocol { Query }
import ./rejection { Rejection }
import ./script { Script, script_of }
import ./session_report
import ./shrinking { Percent, Ranking }
import ./state { database, ListedSession, State }
import ./timeline { Timeline }
import ./waiting

// Returns the lines of the answer.
pub fn answer(query: Query) -> List<Text> {
  match query {
    :episodes(after) => read_latest(state => state.list_episodes(after))
    :sessions(episode, after) => {
      page = read_latest(state => state.list_sessions(episode, after))
      page.map(listed => "{listed.name} {if listed.is_closed { "closed" } else { "open" }}")
    }
    :session(id) => study(id, recorded => session_report.lines(recorded))
    :compare(episode, plans) => compare(episode, plans)
    :shrink(episode, plan, percent) => shrink(episode, plan, percent)
  }
}

fn compare(episode: Name, plans: [Plan]) -> List<Text> {
  var totals = Comparison(plans)
  coverage = replay_each(
    episode,
    (recorded, script) => comparison.costs(recorded, script, plans),
    costs => totals.add(costs),
  )
  [coverage.line()] + totals.lines()
}

fn shrink(episode: Name, plan: Plan, percent: Percent) -> List<Text> {
  var ranking = Ranking(read_latest(state => state.episode(episode)), percent)
  coverage = replay_each(
    episode,
    (recorded, script) => shrinking.savings(script, recorded.layout, plan, percent),
    savings => ranking.add(savings),
  )
  [coverage.line()] + ranking.lines()
}

// Which of an episode's sessions a report covers. One that downloaded nothing can't be replayed,
// but may have been all blank, so its waiting is still shown.
type Coverage { replayed: Int = 0, open: Int = 0, no_speed: Int = 0, no_speed_wait_ms: Int = 0 }

fn Coverage.line(self) -> Text {
  left_out = "open={@open} no_speed={@no_speed} no_speed_wait_ms={@no_speed_wait_ms}"
  "sessions replayed={@replayed} {left_out}"
}

type Finding<T: Copy + Owned> = replayed(T) | no_speed(wait_ms: Int)

// Does `work` on each session that can be replayed, and passes the result to `collect`. Only one
// session's events are in memory at a time.
fn replay_each<T: Copy + Owned>(
  episode: Name,
  work: pure fn(Timeline, Script) -> T,
  collect: fn(T),
) -> Coverage {
  var coverage = Coverage {}
  for listed in all_sessions(episode) {
    if not listed.is_closed {
      coverage.open += 1
      continue
    }

    id = SessionId { episode, session: listed.name }
    finding = study(id, recorded => match script_of(recorded) {
      some(script) => Finding<T>.replayed(work(recorded, script))
      none => Finding<T>.no_speed(waiting.total_ms(recorded))
    })

    match finding {
      :replayed(value) => {
        coverage.replayed += 1
        collect(value)
      }
      :no_speed(wait_ms) => {
        coverage.no_speed += 1
        coverage.no_speed_wait_ms += wait_ms
      }
    }
  }

  coverage
}

// A report lists its sessions before it replays any, or it might never catch up with the uploads.
// A closed session never changes, so it doesn't matter when it's read.
fn all_sessions(episode: Name) -> List<ListedSession> {
  var sessions = List<ListedSession>()
  loop {
    after = sessions.last()?.name
    page = read_latest(state => state.list_sessions(episode, after))
    if page.is_empty() { return sessions }
    sessions.append(page)
  }
}

// Reads a closed session, and works something out from it.
fn study<T: Copy + Owned>(id: SessionId, work: pure fn(Timeline) -> T) -> T {
  recording = read_latest(state => state.recording(id))
  cores.compute(() => work(recording.timeline())) else fail listener.EndReason.aborted
}

// The store gives up an old snapshot soon after it merges its files, so each read takes its own.
fn read_latest<T: Copy + Owned>(
  find: pure fn(State) -> T fails Rejection | error.Error allowing marks.Rows,
) -> T {
  store.read_state(database.state(), find)
}
