// Who is connected. Gateways only send data, and the publisher only reads it.
import net
import server/auth_throttle
import server/config
import ./rejection { Rejection }

pub type Role = gateway | publisher

pub type Tokens { gateways: config.Tokens, publishers: config.Tokens }

pub fn tokens_from_env() -> Tokens {
  gateways = config.tokens_from_env("GATEWAY_TOKENS")
  publishers = config.tokens_from_env("PUBLISHER_TOKENS")
  if gateways.overlaps(publishers) {
    fail config.exit_error(2, "GATEWAY_TOKENS and PUBLISHER_TOKENS can't overlap")
  }

  Tokens { gateways, publishers }
}

// Checks a connection's first line, which is `AUTH ROLE TOKEN`.
pub fn Tokens.sign_in(self, socket: net.Conn, line: [u8]) -> Role {
  // A role is given only for a token from that role's own list.
  claim if succeeds {
    any auth_throttle.verify_token_text(_, _, checked) returned verdict {
      verdict is :valid(_)
        and identical(checked, if result is :gateway { @gateways } else { @publishers })
    }
  }

  ["AUTH", role_name, token] = line.utf8_lossy().words().list() else fail Rejection.denied
  role = Role.from_name(role_name) else fail Rejection.denied
  tokens = match role {
    :gateway => @gateways
    :publisher => @publishers
  }

  match auth_throttle.verify_token_text(socket, token, tokens) {
    :valid(_) => role
    :invalid => fail Rejection.denied
    :try_later => fail Rejection.busy
  }
}
