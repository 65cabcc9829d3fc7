// GATEWAY_TOKENS=NAME:TOKEN PUBLISHER_TOKENS=NAME:TOKEN panels --listen HOST:PORT [--data DIR]
//
// Collects comic panels' download and scroll times, measures how long readers faced blank space,
// and replays their sessions under other loading rules. README.md describes the protocol.
import cli
import net
import system
import tasks
import server/listener
import server/saved_state
import server/saved_state_disk
import ./access { Tokens }
import ./queries
import ./state { database }
import ./talk

// Only a gateway can add data, and only the publisher can read it. `serve` reaches the store in no
// other way, so these cover the commands that are added later too.
claim before saved_state.Database.change(_, _) inside talk.handle_connection {
  Tokens.sign_in returned :gateway
}

claim before saved_state.Database.state(_) inside talk.handle_connection {
  Tokens.sign_in returned :publisher
}

// No reply is still held back when a request goes to the store, which may take a long time.
spec fn has_sent_every_reply() -> Bool {
  after listener.Connection.send(_, _) returned _ { listener.Connection.flush returned _ }
}

claim before saved_state.Database.change(_, _) inside talk.handle_connection {
  has_sent_every_reply()
}

claim before saved_state.Database.state(_) inside talk.handle_connection { has_sent_every_reply() }

data Options is cli.Cli {
  listen: net.Address,  // where gateways and the publisher connect
  data: cli.File?,      // the folder that holds the sessions (data by default)
}

fn serve(address: net.Address, tokens: Tokens) {
  claim never uses saved_state.Store except [
    saved_state.Database.change,
    saved_state.Database.state,
  ]

  // No snapshot is kept from one read to the next.
  claim never uses saved_state.Database.state except [queries.read_latest]

  has_listened = listener.serve(
    address.host,
    address.port,
    talk.options,
    port => Console.line("listening on {address.line_with_port(port)}"),
    connection => talk.handle_connection(edit connection, tokens),
    talk.send_goodbye,
  )
  if not has_listened { tasks.quit(1) }
}

fn main() {
  system.private_file_modes()  // so that this machine's other users can't read what it saves
  options = cli.read<Options>("panels")
  tokens = access.tokens_from_env()
  data: Path = options.data?.path() else "data"
  with saved_state.Store = saved_state_disk.open_in(database, data) {
    database.upkeep().run(() => serve(options.listen, tokens))
  }
}
