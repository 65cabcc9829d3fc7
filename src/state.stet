// What apps have sent. It only grows, so it's kept on disk.
import server/saved_state
import server/store
import ./episode { Episode }
import ./names { Name }
import ./rejection { Rejection }

pub type State { episodes: store.Table<Name, Episode, store.OnDisk> = store.Table() }

pub State is store.Tables

pub const database = saved_state.Database<State>.new()

pub State is saved_state.Stored {
  // This runs after every change, and nothing is saved if a rule is broken.
  fn rules(before: State, after: State, edit tx: saved_state.Tx) {
    episodes_are_fixed = after.episodes.all_old_rows(before.episodes, _ => false)
    tx.guard_rule("an episode is never changed or removed", episodes_are_fixed)
  }
}

// Every app may describe the episode that it's showing, as long as they all agree.
pub fn State.add_episode(edit self, name: Name, episode: Episode) {
  match @episodes.get(name) {
    none => @episodes.insert(name, episode)
    some(known) => if known != episode { fail Rejection.conflict }
  }
}
