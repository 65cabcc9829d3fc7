// Why a request was rejected. The client gets "ERR" and the case's name, and nothing has changed.
pub type Rejection =
  | denied      // The token is wrong, or its role may not use this command.
  | busy        // The server can't take this connection now.
  | unknown     // There's no such command.
  | args        // It has too few or too many arguments.
  | bad_name    // A name is too long, or has a character that can't be printed.
  | bad_panel   // A panel is malformed or out of range.
  | bad_number  // A height, a count, a time or a percentage is malformed or out of range.
  | bad_event   // An event is malformed or out of range.
  | bad_rule    // A loading rule or an option is unknown or out of range, or an option is repeated.
  | missing     // There's no such episode or session.
  | mismatch    // An event names a panel that the episode lacks, or has more bytes than its panel.
  | gap         // An earlier batch of events hasn't arrived.
  | early       // The session would end before one of its scrolls.
  | closed      // The session is closed, so it takes no more events.
  | open        // The session isn't closed yet, so it has no report.
  | too_many    // The session would have too many events.
  | conflict    // Something different was already sent under this name or number.
