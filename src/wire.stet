// Reads a client's lines, and writes replies. Each reply ends with an empty line.
import server/listener
import ./refusal { Refusal }

pub const max_line_size = 400

pub fn read_line(edit connection: listener.Connection) -> Text {
  connection.mark_idle()  // A shutdown doesn't wait for a connection that is between requests.
  connection.read_line(max_line_size).utf8_lossy()
}

pub fn reply(edit connection: listener.Connection, text: Str) {
  connection.send("{text.trim_end()}\n\n")
}

pub fn apology(refusal: Refusal) -> Text { "Sorry, {refusal.message()}" }
