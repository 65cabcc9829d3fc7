// Handles one connection. An upload gets its reply only once it's safely on disk.
import error
import net
import tasks
import server/listener
import server/rules
import server/saved_state
import ./access { Role, Tokens }
import ./protocol { Upload }
import ./queries
import ./rejection { Rejection }
import ./state { database }

const max_sign_in_size = 1 << 10
const max_line_size = 64 << 10

pub const options: listener.Options = listener.Options {
  idle_timeout: 5m,
  request_read_timeout: 30s,
  shutdown_timeout: 4s,
  memory_per_connection: 16 * max_line_size,

  // The default is ten seconds. SHRINK can spend that on the largest session, and a minute and a
  // half if each of its scrolls drops 16 downloads.
  limits: tasks.Limits { cpu: :per_slice(15m) },
}

pub fn handle_connection(edit connection: listener.Connection, tokens: Tokens) {
  connection.mark_idle()
  first_line = connection.read_line(max_sign_in_size)
  role = tokens.sign_in(connection.socket, first_line) catch reason {
    return connection.send("ERR {reason.name}\n")
  }

  connection.send("OK\n")
  loop {
    connection.mark_idle()  // A shutdown doesn't wait for a connection that is between requests.
    connection.flush()  // Otherwise the last reply would wait for any requests that have arrived.
    line = connection.read_line(max_line_size)
    reply = respond(role, line) catch e {
      match e {
        // The client may be speaking another protocol, so its later lines mustn't run as commands.
        Rejection(:unknown) => return connection.send("ERR unknown\n")
        Rejection(reason) => "ERR {reason.name}"
        listener.EndReason(reason) => fail reason
        error.Error(failure) => {
          Log.line("can't use the store: {failure}")
          return connection.send("ERR down\n")
        }
      }
    }

    connection.send("{reply}\n")
  }
}

pub fn send_goodbye(socket: net.Conn, reason: listener.EndReason) {
  match reason {
    :full => _ = Net.write(socket, "ERR busy\n")
    :too_long => _ = Net.write(socket, "ERR too_long\n")
    :draining | :idle | :stopped(_) | :closed | :aborted => {}
  }
}

fn respond(role: Role, line: [u8]) -> Text {
  // A gateway is told nothing but OK or a refusal, and OK only once the store has taken the change.
  claim if succeeds and role is :gateway {
    result == "OK" and saved_state.Database.change returned _
  }

  match (role, protocol.parse(line)) {
    (:gateway, :upload(upload)) => {
      save(upload)
      "OK"
    }
    (:publisher, :query(query)) => {
      lines = queries.answer(query)
      (["OK {lines.size}"] + lines).join("\n")
    }
    (:gateway, :query(_)) | (:publisher, :upload(_)) => fail Rejection.denied
  }
}

fn save(upload: Upload) {
  database.change(rules.no_caller(), (state, _) => match upload {
    :episode(name, episode) => state.add_episode(name, episode)
    :open(id, screen) => state.open(id, screen)
    :events(id, batch, events) => state.add_events(id, batch, events)
    :close(id, batches, end) => state.close(id, batches, end)
  })
}
