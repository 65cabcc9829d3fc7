// Parses a line into a request. README.md describes the commands.
import ./episode { Episode, FileSize, Height, Panel, max_panels }
import ./events { Attempt, ByteCount, Event, PanelIndex, Position, Scroll, Time }
import ./loading { Amount, Places, Plan, Rule }
import ./names { Name, SessionId }
import ./rejection { Rejection }
import ./shrinking { Percent }

const max_rules = 32
const usual_rules: List<Rule> = [:visible, :panels(1), :panels(3), :screens(5), :seconds(10), :all]

pub type Request = upload(Upload) | query(Query)

pub type Query =
  | episodes(after: Name?)
  | sessions(episode: Name, after: Name?)
  | session(id: SessionId)
  | compare(episode: Name, plans: List<Plan>)
  | shrink(episode: Name, plan: Plan, percent: Percent)

pub type Upload =
  | episode(name: Name, episode: Episode)
  | open(id: SessionId, screen: Height)
  | events(id: SessionId, batch: Size, events: List<Event>)
  | close(id: SessionId, batches: Size, end: Time)

pub fn parse(line: [u8]) -> Request {
  words = (line.utf8() else fail Rejection.unknown).words().list()
  match words {
    ["EPISODE" | "OPEN" | "EVENTS" | "CLOSE", ..] => :upload(parse_upload(words))
    ["EPISODES" | "SESSIONS" | "SESSION" | "COMPARE" | "SHRINK", ..] => :query(parse_query(words))
    else => fail Rejection.unknown
  }
}

fn parse_query(words: [Str]) -> Query {
  match words {
    ["EPISODES"] => :episodes(none)
    ["EPISODES", after] => :episodes(parse_name(after))
    ["SESSIONS", episode] => :sessions(parse_name(episode), none)
    ["SESSIONS", episode, after] => :sessions(parse_name(episode), parse_name(after))
    ["SESSION", episode, session] => :session(parse_id(episode, session))
    ["COMPARE", episode] => :compare(parse_name(episode), usual_rules.map(rule => Plan { rule }))
    ["COMPARE", episode, ..] if words.size - 2 <= max_rules =>
      :compare(parse_name(episode), words[2..].map(word => parse_plan(word)))
    ["SHRINK", episode, rule, percent] =>
      :shrink(parse_name(episode), parse_plan(rule), parse_percent(percent))
    else => fail Rejection.args
  }
}

fn parse_upload(words: [Str]) -> Upload {
  match words {
    ["EPISODE", name, _, ..] => :episode(parse_name(name), parse_episode(words[2..]))
    ["OPEN", episode, session, screen] => :open(parse_id(episode, session), parse_height(screen))
    ["EVENTS", episode, session, batch, _, ..] =>
      :events(parse_id(episode, session), parse_count(batch, 1), parse_events(words[4..]))
    ["CLOSE", episode, session, batches, end] =>
      :close(parse_id(episode, session), parse_count(batches, 0), parse_end(end))
    else => fail Rejection.args
  }
}

fn parse_name(word: Str) -> Name { Name.of(word) else fail Rejection.bad_name }

fn parse_id(episode: Str, session: Str) -> SessionId {
  SessionId { episode: parse_name(episode), session: parse_name(session) }
}

fn parse_number(word: Str) -> Int { word.to_int() else fail Rejection.bad_number }

fn parse_height(word: Str) -> Height {
  Height.of(parse_number(word)) else fail Rejection.bad_number
}

fn parse_end(word: Str) -> Time { Time.of(parse_number(word)) else fail Rejection.bad_number }

fn parse_percent(word: Str) -> Percent {
  Percent.of(parse_number(word)) else fail Rejection.bad_number
}

fn parse_count(word: Str, least: Int) -> Size {
  count = Size.of(parse_number(word)) else fail Rejection.bad_number
  if count < least { fail Rejection.bad_number }
  count
}

fn parse_plan(word: Str) -> Plan {
  // A plus after a colon is a number's sign, as in `panels:+3`, and doesn't begin an option.
  unsigned = word.replace(":+", ":")
  parts = unsigned.split('+').list()
  var places: Places? = none, cancels = false
  for option in parts[1..] {
    match option.split(':').list() {
      ["parallel", count] if places is none => places = parse_places(count)
      ["cancel"] if not cancels => cancels = true
      else => fail Rejection.bad_rule
    }
  }

  Plan { rule: parse_rule(parts[0]), places: places else 1, cancels }
}

fn parse_places(word: Str) -> Places { Places.of(parse_amount(word)) else fail Rejection.bad_rule }

fn parse_rule(word: Str) -> Rule {
  match word.split(':').list() {
    ["visible"] => :visible
    ["panels", amount] => :panels(parse_amount(amount))
    ["screens", amount] => :screens(parse_amount(amount))
    ["seconds", amount] => :seconds(parse_amount(amount))
    ["pace", amount] => :pace(parse_amount(amount))
    ["all"] => :all
    else => fail Rejection.bad_rule
  }
}

fn parse_amount(word: Str) -> Amount {
  Amount.of(word.to_int() else fail Rejection.bad_rule) else fail Rejection.bad_rule
}

fn parse_episode(words: [Str]) -> Episode {
  if words.is_empty() or words.size > max_panels { fail Rejection.args }
  Episode { panels: words.map(word => parse_panel(word) else fail Rejection.bad_panel) }
}

fn parse_panel(word: Str) -> Panel? {
  [height, bytes] = word.split(':').list() else return none
  Panel { height: try Height.of(try height.to_int()), bytes: try FileSize.of(try bytes.to_int()) }
}

fn parse_events(words: [Str]) -> List<Event> {
  words.map(word => parse_event(word) else fail Rejection.bad_event)
}

fn parse_event(word: Str) -> Event? {
  match word.split(':').list() {
    ["scroll", at, top] =>
      :scroll(Scroll { at: try parse_time(at), top: try Position.of(try top.to_int()) })
    ["download", panel, start, end, bytes] =>
      :download(try parse_attempt(panel, start, end, bytes, start))
    ["download", panel, start, end, bytes, first_byte] =>
      :download(try parse_attempt(panel, start, end, bytes, first_byte))
    ["cached", panel] => :cached(try parse_panel_number(panel))
    else => none
  }
}

fn parse_attempt(
  panel: Str,
  start_word: Str,
  end_word: Str,
  bytes: Str,
  first_byte_word: Str,
) -> Attempt? {
  start = try parse_time(start_word)
  end = try parse_time(end_word)
  first_byte = try parse_time(first_byte_word)
  if not (start <= first_byte <= end) { return none }
  Attempt {
    panel: try parse_panel_number(panel),
    start,
    end,
    bytes: try ByteCount.of(try bytes.to_int()),
    latency_ms: first_byte - start,
  }
}

fn parse_time(word: Str) -> Time? { Time.of(try word.to_int()) }

fn parse_panel_number(word: Str) -> PanelIndex? {
  number = try word.to_int()
  PanelIndex.of(try number.checked_sub(1))
}
