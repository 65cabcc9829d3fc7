// Why a request was rejected. The client gets "ERR" and the case's name, and nothing has changed.
pub type Rejection =
  | denied     // The token is wrong, or its role may not use this command.
  | busy       // The server can't take this connection now.
  | unknown    // There's no such command.
  | args       // It has too few or too many arguments.
  | bad_name   // A name is too long, or has a character that can't be printed.
  | bad_panel  // A panel is malformed or out of range.
  | conflict   // Something different was already sent under this name or number.
