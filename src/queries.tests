// Work takes no time in a scene, so this test makes a report slow by sleeping between sessions.
import system { FakeDisk }
import tasks
import server/rules
import server/saved_state
import server/saved_state_disk
import ./episode { Episode, Panel }
import ./events { Attempt, Event }

with Fs, Disk, FileInfo, FileControl = FakeDisk.new()

// The sessions are large and don't compress, so a few of them make the store merge its files.
fn add_session(session: Name, end: Int) {
  id = SessionId { episode: "tower", session }
  episode = Episode { panels: [Panel { height: 10, bytes: 10 }] }
  database.change(rules.no_caller(), (state, _) => state.add_episode(id.episode, episode))
  database.change(rules.no_caller(), (state, _) => state.open(id, 10))
  for number in 1..=10 {
    events = List.filled_by(10_000, at => {
      Event.download(Attempt { panel: 0, start: 0, end: at * at * 7919 % 86_400_000, bytes: 1 })
    })

    database.change(rules.no_caller(), (state, _) => state.add_events(id, number, events))
  }

  database.change(rules.no_caller(), (state, _) => state.close(id, 10, end))
}

fn check_slow_report() {
  var durations = List<Int>()
  coverage = replay_each(
    "tower",
    (recorded, _) => recorded.duration(),
    duration => {
      durations.push(duration)
      for number in 0..3 {
        add_session("late-{duration}-{number}", 100) catch e { panic("can't upload: {e}") }
      }

      _ = tasks.sleep(1m)
    },
  )
  expect coverage == Coverage { replayed: 5 }
  expect durations == [1, 2, 3, 4, 5]
}

test "a report that takes minutes covers just the sessions that it began with, as uploads go on" {
  set_time_limit(120s)
  with saved_state.Store = saved_state_disk.open_in(database, "data") {
    database.upkeep().run(() => {
      for end in 1..=5 { add_session("early-{end}", end) }

      check_slow_report()
    })
  }
}
