// Answers the publisher. Each answer comes from one snapshot of the store, and its long work is
// done on another thread, so that uploads go on meanwhile.
import cores
import server/listener
import server/store
import ./names { SessionId }
import ./protocol { Query }
import ./reports
import ./state { database, State }
import ./timeline { Timeline }

// Returns the lines of the answer.
pub fn answer(query: Query) -> List<Text> {
  snapshot = database.state()
  match query {
    :episodes(after) => store.read_state(snapshot, state => state.list_episodes(after))
    :sessions(episode, after) => {
      page = store.read_state(snapshot, state => state.list_sessions(episode, after))
      page.map(listed => "{listed.name} {if listed.is_closed { "closed" } else { "open" }}")
    }
    :session(id) => study(snapshot, id, recorded => reports.session(recorded))
  }
}

// Reads a closed session, and works something out from it.
fn study<T: Copy + Owned>(
  snapshot: Frozen<State>,
  id: SessionId,
  work: pure fn(Timeline) -> T,
) -> T {
  recording = store.read_state(snapshot, state => state.recording(id))
  cores.compute(() => work(recording.timeline())) else fail listener.EndReason.aborted
}
