// Parses a line into a request. README.md describes the commands.
import ./episode { Episode, FileSize, Height, Panel, max_panels }
import ./names { Name }
import ./rejection { Rejection }

pub type Upload = episode(name: Name, episode: Episode)

pub fn parse(line: [u8]) -> Upload {
  words = (line.utf8() else fail Rejection.unknown).words().list()
  match words {
    ["EPISODE", name, _, ..] => :episode(parse_name(name), parse_episode(words[2..]))
    ["EPISODE", ..] => fail Rejection.args
    else => fail Rejection.unknown
  }
}

fn parse_name(word: Str) -> Name { Name.of(word) else fail Rejection.bad_name }

fn parse_episode(words: [Str]) -> Episode {
  if words.is_empty() or words.size > max_panels { fail Rejection.args }
  Episode { panels: words.map(word => parse_panel(word) else fail Rejection.bad_panel) }
}

fn parse_panel(word: Str) -> Panel? {
  [height, bytes] = word.split(':').list() else return none
  Panel { height: try Height.of(try height.to_int()), bytes: try FileSize.of(try bytes.to_int()) }
}
