// Sends a connection the news as it happens, in lines that begin with "* ".
import server/listener
import ./names { Name }
import ./news { Notice, NoticeNumber }
import ./state { database }
import ./wire

// Sends the news since `seen`, and returns how far it got. A client that has fallen behind what's
// kept is told so, and skips ahead.
pub fn send_news(
  edit connection: listener.Connection,
  name: Name,
  seen: NoticeNumber,
) -> NoticeNumber {
  unseen = unseen_news(name, seen)
  if unseen.has_gap { connection.send("* You missed some news.\n") }
  for notice in unseen.notices {
    if notice.speaker != name { connection.send("* {notice.line()}\n") }
  }

  unseen.latest
}

data UnseenNews { has_gap: Bool, notices: List<Notice>, latest: NoticeNumber }

// This stands apart from `send_news` so that it lets go of the State before anything is sent. A
// send can wait for a slow client, who would otherwise keep an old garden in memory.
fn unseen_news(name: Name, seen: NoticeNumber) -> UnseenNews {
  garden = database.state()
  UnseenNews {
    has_gap: garden.news.has_dropped_since(seen, name),
    notices: garden.news.since(seen, name),
    latest: garden.news.latest,
  }
}

// Returns none if there may be news before a line has arrived.
pub fn read_line_or_news(edit connection: listener.Connection, seen: NoticeNumber) -> Text? {
  watch = database.watch(garden => garden.news.latest != seen) catch trouble {
    Log.line("can't watch for news: {trouble}")
    fail listener.EndReason.aborted
  }

  connection.mark_idle()
  connection.read_line_or(wire.max_line_size, watch.key, () => watch.is_due())?.utf8_lossy()
}
