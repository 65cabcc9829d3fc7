// Compares the replies to a generated series of uploads and power cuts with a plain model's.
import server/scenarios
import ../main { ask, cut_the_power, open_anns_session, send, with_server }
import ../samples
import ../session_report

with scenarios

// One name begins the other, so that their rows lie side by side.
type Reader = ann | anna

// `last_scroll` is the time of the batch's latest scroll.
table Payload | words: Str                | last_scroll: Int {
  stay        | "scroll:10:0"             | 10
  leave       | "scroll:10:900"           | 10
  later       | "scroll:30:50 scroll:5:1" | 30
  fetch       | "download:1:0:20:1000"    | 0
  too_large   | "download:1:0:20:1001"    | 0
}

// How far a batch's number, or a count of batches, is from the right one.
type Slip = Int where -1 <= it <= 1

type Action =
  | open(Reader, is_tall: Bool)
  | next_batch(Reader, Payload)
  | any_batch(Reader, Slip, Payload)
  | close(Reader, Slip, is_late: Bool)
  | power_cut

type Actions = List<Action> where it.size <= 12

// A plain model of one session. Each method returns the reply that the server should give.
type Model { screen: Int? = none, batches: List<Payload> = [], end: Int? = none }

fn Model.open(edit self, screen: Int) -> Text {
  if @screen is none { @screen = screen }
  if @screen == screen { "OK" } else { "ERR conflict" }
}

fn Model.add(edit self, number: Int, payload: Payload) -> Text {
  if number < 1 { return "ERR bad_number" }
  if @screen is none { return "ERR missing" }
  if @batches.get(number - 1) is some(known) {
    return if known == payload { "OK" } else { "ERR conflict" }
  }

  if @end is not none { return "ERR closed" }
  if number > @batches.size + 1 { return "ERR gap" }
  if payload is :too_large { return "ERR mismatch" }
  @batches.push(payload)
  "OK"
}

fn Model.close(edit self, count: Int, end: Int) -> Text {
  if count < 0 { return "ERR bad_number" }
  if @screen is none { return "ERR missing" }
  if @end is not none {
    return if @end == end and count == @batches.size { "OK" } else { "ERR conflict" }
  }

  if count != @batches.size {
    return if count > @batches.size { "ERR gap" } else { "ERR conflict" }
  }

  if @batches.any(payload => payload.last_scroll > end) { return "ERR early" }
  @end = end
  "OK"
}

// The report for the confirmed batches, joined in order without going through the store.
fn Model.report(self) -> Text {
  screen = @screen else return "ERR missing"
  end = @end else return "ERR open"
  var sent = "scroll:0:0"
  for payload in @batches { sent.add(" {payload.words}") }

  lines = session_report.lines(samples.session("800:1000 600:2000", screen, sent, end))
  "OK {lines.size}\n{lines.join("\n")}"
}

fn send_batch(edit model: Model, reader: Reader, slip: Slip, payload: Payload) {
  number = model.batches.size + 1 + slip
  reply = send("gateway", "EVENTS tower {reader.name} {number} {payload.words}")
  expect reply == model.add(number, payload)
}

fn send_close(edit model: Model, reader: Reader, slip: Slip, end: Int) {
  count = model.batches.size + slip
  expect send("gateway", "CLOSE tower {reader.name} {count} {end}") == model.close(count, end)
}

test "every reply and report agrees with a plain list of the confirmed batches" (actions: Actions) {
  with_server(() => {
    open_anns_session()
    var models = [Model { screen: 700 }, Model {}]
    for action in actions {
      match action {
        :open(reader, is_tall) => {
          screen = if is_tall { 1000 } else { 700 }
          reply = send("gateway", "OPEN tower {reader.name} {screen}")
          expect reply == models[Int(reader)].open(screen)
        }
        :next_batch(reader, payload) => send_batch(edit models[Int(reader)], reader, 0, payload)
        :any_batch(reader, slip, payload) =>
          send_batch(edit models[Int(reader)], reader, slip, payload)
        :close(reader, slip, is_late) => {
          send_close(edit models[Int(reader)], reader, slip, if is_late { 40 } else { 20 })
        }
        :power_cut => cut_the_power()
      }
    }

    for reader in Reader.all {
      edit model = models[Int(reader)]
      expect ask("SESSION tower {reader.name}") == model.report()
      send_close(edit model, reader, 0, 40)
      expect ask("SESSION tower {reader.name}") == model.report()
    }
  })
}
