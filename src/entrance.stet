// Talks to a stranger until they've signed in. Whether a name and password will do is for
// gate.stet.
import server/listener
import ./gate
import ./names { Name }
import ./pace
import ./refusal { Refusal }
import ./wire { apology, read_line, reply }

const how_to_enter = """
  New here?     join NAME PASSWORD
  Been before?  login NAME PASSWORD
  """

pub const greeting = """
  The Sinkhole Garden
  Far above you, one small opening lets in one beam of sun.
  {how_to_enter}
  """

// Returns the gardener who signed in, or none if the connection should close. It closes at any line
// that isn't a command, since the client may be speaking some other protocol.
pub fn admit(edit connection: listener.Connection) -> Name? {
  // A stranger has 20 lines to sign in with, and nothing is read after the 21st.
  claim before sign_in(_, _, _) { read_line.calls.size <= 20 }
  claim read_line.calls.size <= 21

  for _ in 0..pace.max_lines_to_sign_in {
    line = read_line(edit connection)
    words = line.words().list()
    verb = (words.first() else continue).lower_ascii()
    if verb == "help" {
      reply(edit connection, how_to_enter)
      continue
    }

    if verb != "join" and verb != "login" {
      reply(
        edit connection,
        if verb == "quit" { "Goodbye." } else { "Sorry, join or login first." },
      )
      return none
    }

    return sign_in(connection, verb, words[1..]) catch e {
      reply(edit connection, apology(e))
      if e is :wrong_password | :too_garbled_to_check { return none }
      continue
    }
  }

  _ = read_line(edit connection) catch :too_long {}
  reply(edit connection, pace.goodbye)
  none
}

fn sign_in(connection: listener.Connection, verb: Str, arguments: [Str]) -> Name {
  [name, password] = arguments else fail Refusal.usage("{verb} NAME PASSWORD")
  if verb == "join" {
    gate.join(connection, name, password)
  } else {
    gate.log_in(connection, name, password)
  }
}
