// What apps have sent. It only grows, so it's kept on disk.
import server/saved_state
import server/store
import ./episode { Episode, Height }
import ./events { Event, Time }
import ./layout { Layout }
import ./names { Name, SessionId }
import ./rejection { Rejection }
import ./timeline { Timeline }

const max_events_per_session = 100_000
const page_size = 1_000

data Session {
  screen: Height,
  batches: Size = 0,
  events: Size = 0,
  last_scroll: Time = 0,
  end: Time? = none,  // This is set when the session is closed.
}

data Batch { events: List<Event> }

pub type State {
  episodes: store.Table<Name, Episode, store.OnDisk> = store.Table(),
  sessions: store.Table<(Name, Name), Session, store.OnDisk> = store.Table(),
  batches: store.Table<(Name, Name, Int), Batch, store.OnDisk> = store.Table(),
}

pub State is store.Tables

pub const database = saved_state.Database<State>.new()

pub State is saved_state.Stored {
  // These are proved for every upload. They also run after every change, and nothing is saved if
  // one is broken.
  fn rules(before: State, after: State, edit tx: saved_state.Tx) {
    episodes_are_fixed = after.episodes.all_old_rows(before.episodes, _ => false)
    kept_episodes = tx.keeps_rule("an episode is never changed or removed", episodes_are_fixed)
    proved require kept_episodes

    batches_are_fixed = after.batches.all_old_rows(before.batches, _ => false)
    kept_batches = tx.keeps_rule("a batch of events is never changed or removed", batches_are_fixed)
    proved require kept_batches

    only_open_ones = after.sessions.all_old_rows(before.sessions, session => session.end is none)
    kept_closed = tx.keeps_rule("a closed session is never changed or removed", only_open_ones)
    proved require kept_closed

    // A report reads every batch that's saved under its session, so a stray one would change it.
    batches_are_next = after.batches.all_changes(before.batches, (key, _, _) => {
      (episode, name, number) = key
      was = before.sessions.get((episode, name)) else return false
      was.end is none
        and number == was.batches + 1
        and after.sessions.get((episode, name))?.batches == number
    })

    kept_order = tx.keeps_rule("a batch is added only as an open session's next", batches_are_next)
    proved require kept_order

    sessions_grow = after.sessions.all_changes(before.sessions, (key, was, now) => {
      session = now else return false
      known = was else return session.batches == 0
      next = known.batches + 1
      session.screen == known.screen
        and (session.batches == known.batches
          or (session.batches == next and after.batches.has((key.0, key.1, next))))
    })

    kept_sessions =
      tx.keeps_rule("a session keeps its screen, and counts its batches", sessions_grow)
    proved require kept_sessions
  }
}

pub fn State.episode(self, name: Name) -> Episode {
  @episodes.get(name) else fail Rejection.missing
}

fn State.session(self, id: SessionId) -> Session {
  @sessions.get((id.episode, id.session)) else fail Rejection.missing
}

spec fn State.session_row(self, id: SessionId) -> Session? {
  @sessions.row((id.episode, id.session))
}

spec fn State.batch_row(self, id: SessionId, number: Size) -> Batch? {
  @batches.row((id.episode, id.session, number))
}

// ## Uploads
// A gateway that lost a reply sends the line again, so an exact repeat succeeds and changes
// nothing.

// Every app may describe the episode that it's showing, as long as they all agree.
pub fn State.add_episode(edit self, name: Name, episode: Episode) {
  claim succeeds == ((old @episodes).row(name) is none or (old @episodes).row(name) == episode)
  claim if succeeds { @episodes.row(name) == episode }
  claim if (old @episodes).row(name) is not none { identical(self, old self) }

  match @episodes.get(name) {
    none => @episodes.insert(name, episode)
    some(known) => if known != episode { fail Rejection.conflict }
  }
}

pub fn State.open(edit self, id: SessionId, screen: Height) {
  claim if succeeds { @session_row(id)?.screen == screen }
  claim if @episodes.row(id.episode) is not none {
    if (old self).session_row(id) is some(known) {
      succeeds == (known.screen == screen) and identical(self, old self)
    } else {
      succeeds
    }
  }

  if not @episodes.has(id.episode) { fail Rejection.missing }
  match @sessions.get((id.episode, id.session)) {
    none => @sessions.insert((id.episode, id.session), Session { screen })
    some(known) => if known.screen != screen { fail Rejection.conflict }
  }
}

// A session's batches are numbered from 1, and have to arrive in order.
pub fn State.add_events(edit self, id: SessionId, number: Size, events: List<Event>) {
  // A confirmed batch is saved just as it was sent, and one that's sent again isn't added twice.
  claim if succeeds { @batch_row(id, number)?.events == events }
  claim if @session_row(id) is not none and (old self).batch_row(id, number) is some(known) {
    succeeds == (known.events == events) and identical(self, old self)
  }

  // Every event that's saved is about a panel that the episode has.
  claim if succeeds and (old self).batch_row(id, number) is none {
    @episodes.row(id.episode) is some(episode) and events.all(event => event.fits(episode))
  }

  // A new batch is refused only for one of the reasons that a gateway is told of.
  claim if (old self).session_row(id) is some(known)
      and (old self).batch_row(id, number) is none
      and @episodes.row(id.episode) is some(episode) {
    succeeds
      == (known.end is none
        and number == known.batches + 1
        and known.events + events.size <= 100_000
        and events.all(event => event.fits(episode)))
  }

  var session = @session(id)
  if @batches.get((id.episode, id.session, number)) is some(known) {
    if known.events != events { fail Rejection.conflict }
    return
  }

  if session.end is not none { fail Rejection.closed }
  if number != session.batches + 1 { fail Rejection.gap }
  if events.size > max_events_per_session - session.events { fail Rejection.too_many }
  episode = @episode(id.episode)
  if not events.all(event => event.fits(episode)) { fail Rejection.mismatch }

  session.batches = number
  session.events += events.size
  for event in events {
    if event is :scroll(scroll) { session.last_scroll = max(session.last_scroll, scroll.at) }
  }

  @sessions.put((id.episode, id.session), session)
  @batches.insert((id.episode, id.session, number), Batch { events })
}

// The gateway says how many batches it sent, since a lost download would look like an endless
// blank.
pub fn State.close(edit self, id: SessionId, batches: Size, end: Time) {
  claim if succeeds {
    @session_row(id) is some(closed) and closed.end == end and closed.batches == batches
  }

  claim if (old self).session_row(id) is some(known) and known.end is not none {
    succeeds == (known.end == end and known.batches == batches) and identical(self, old self)
  }

  claim if (old self).session_row(id) is some(known) and known.end is none {
    succeeds == (batches == known.batches and end >= known.last_scroll)
  }

  session = @session(id)
  if session.end is some(known_end) {
    if known_end != end or session.batches != batches { fail Rejection.conflict }
    return
  }

  if batches > session.batches { fail Rejection.gap }
  if batches < session.batches { fail Rejection.conflict }
  if end < session.last_scroll { fail Rejection.early }
  @sessions.put((id.episode, id.session), Session { ..session, end })
}

// ## Reads

pub data ListedSession { name: Name, is_closed: Bool }

// All that's known of a closed session.
pub type Recording { episode: Episode, screen: Height, events: List<Event>, end: Time }

pub fn Recording.timeline(self) -> Timeline {
  timeline.from_events(Layout(@episode, @screen), @events, @end)
}

pub fn State.list_episodes(self, after: Name?) -> List<Text> {
  @episodes.all().after(after).limit(page_size).map(row => row.key())
}

pub fn State.list_sessions(self, episode: Name, after: Name?) -> List<ListedSession> {
  if not @episodes.has(episode) { fail Rejection.missing }
  var rows = @sessions.all().under(episode)
  if after is some(name) { rows = rows.after((episode, name)) }
  rows.limit(page_size).map(row => {
    ListedSession { name: row.key().1, is_closed: row.value().end is not none }
  })
}

pub fn State.recording(self, id: SessionId) -> Recording {
  session = @session(id)
  end = session.end else fail Rejection.open
  var events = List<Event>()
  for row in @batches.all().under((id.episode, id.session)) { events.extend(row.value().events) }

  Recording { episode: @episode(id.episode), screen: session.screen, events, end }
}
