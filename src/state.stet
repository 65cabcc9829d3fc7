// What apps have sent. It only grows, so it's kept on disk.
import server/saved_state
import server/store
import ./episode { Episode, Height }
import ./events { Event, Time }
import ./layout { Layout }
import ./names { Name, SessionId }
import ./rejection { Rejection }
import ./timeline { Timeline }

const max_events_per_session = 100_000
const page_size = 1_000

data Session {
  screen: Height,
  batches: Size = 0,
  events: Size = 0,
  last_scroll: Time = 0,
  end: Time? = none,  // This is set when the session is closed.
}

data Batch { events: List<Event> }

pub type State {
  episodes: store.Table<Name, Episode, store.OnDisk> = store.Table(),
  sessions: store.Table<(Name, Name), Session, store.OnDisk> = store.Table(),
  batches: store.Table<(Name, Name, Int), Batch, store.OnDisk> = store.Table(),
}

pub State is store.Tables

pub const database = saved_state.Database<State>.new()

pub State is saved_state.Stored {
  // This runs after every change, and nothing is saved if a rule is broken.
  fn rules(before: State, after: State, edit tx: saved_state.Tx) {
    episodes_are_fixed = after.episodes.all_old_rows(before.episodes, _ => false)
    tx.guard_rule("an episode is never changed or removed", episodes_are_fixed)

    batches_are_fixed = after.batches.all_old_rows(before.batches, _ => false)
    tx.guard_rule("a batch of events is never changed or removed", batches_are_fixed)

    only_open_ones = after.sessions.all_old_rows(before.sessions, session => session.end is none)
    tx.guard_rule("a closed session is never changed or removed", only_open_ones)
  }
}

pub fn State.episode(self, name: Name) -> Episode {
  @episodes.get(name) else fail Rejection.missing
}

fn State.session(self, id: SessionId) -> Session {
  @sessions.get((id.episode, id.session)) else fail Rejection.missing
}

// ## Uploads
// A gateway that lost a reply sends the line again, so an exact repeat succeeds and changes
// nothing.

// Every app may describe the episode that it's showing, as long as they all agree.
pub fn State.add_episode(edit self, name: Name, episode: Episode) {
  match @episodes.get(name) {
    none => @episodes.insert(name, episode)
    some(known) => if known != episode { fail Rejection.conflict }
  }
}

pub fn State.open(edit self, id: SessionId, screen: Height) {
  if not @episodes.has(id.episode) { fail Rejection.missing }
  match @sessions.get((id.episode, id.session)) {
    none => @sessions.insert((id.episode, id.session), Session { screen })
    some(known) => if known.screen != screen { fail Rejection.conflict }
  }
}

// A session's batches are numbered from 1, and have to arrive in order.
pub fn State.add_events(edit self, id: SessionId, number: Size, events: List<Event>) {
  var session = @session(id)
  if @batches.get((id.episode, id.session, number)) is some(known) {
    if known.events != events { fail Rejection.conflict }
    return
  }

  if session.end is not none { fail Rejection.closed }
  if number != session.batches + 1 { fail Rejection.gap }
  if events.size > max_events_per_session - session.events { fail Rejection.too_many }
  episode = @episode(id.episode)
  if not events.all(event => event.fits(episode)) { fail Rejection.mismatch }

  session.batches = number
  session.events += events.size
  for event in events {
    if event is :scroll(scroll) { session.last_scroll = max(session.last_scroll, scroll.at) }
  }

  @sessions.put((id.episode, id.session), session)
  @batches.insert((id.episode, id.session, number), Batch { events })
}

// The gateway says how many batches it sent, since a lost download would look like an endless
// blank.
pub fn State.close(edit self, id: SessionId, batches: Size, end: Time) {
  session = @session(id)
  if session.end is some(known_end) {
    if known_end != end or session.batches != batches { fail Rejection.conflict }
    return
  }

  if batches > session.batches { fail Rejection.gap }
  if batches < session.batches { fail Rejection.conflict }
  if end < session.last_scroll { fail Rejection.early }
  @sessions.put((id.episode, id.session), Session { ..session, end })
}

// ## Reads

pub data ListedSession { name: Name, is_closed: Bool }

// All that's known of a closed session.
pub type Recording { episode: Episode, screen: Height, events: List<Event>, end: Time }

pub fn Recording.timeline(self) -> Timeline {
  timeline.from_events(Layout(@episode, @screen), @events, @end)
}

pub fn State.list_episodes(self, after: Name?) -> List<Text> {
  @episodes.all().after(after).limit(page_size).map(row => row.key())
}

pub fn State.list_sessions(self, episode: Name, after: Name?) -> List<ListedSession> {
  if not @episodes.has(episode) { fail Rejection.missing }
  var rows = @sessions.all().under(episode)
  if after is some(name) { rows = rows.after((episode, name)) }
  rows.limit(page_size).map(row => {
    ListedSession { name: row.key().1, is_closed: row.value().end is not none }
  })
}

pub fn State.recording(self, id: SessionId) -> Recording {
  session = @session(id)
  end = session.end else fail Rejection.open
  var events = List<Event>()
  for row in @batches.all().under((id.episode, id.session)) { events.extend(row.value().events) }

  Recording { episode: @episode(id.episode), screen: session.screen, events, end }
}
