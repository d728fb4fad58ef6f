test "a gardener gets their own notices and everyone's, in order, and chat doesn't push theirs out" {
  var news = News()
  news.tell("ann", Notice { hour: 0, text: "for ann" })
  news.tell("anna", Notice { hour: 0, text: "for anna" })
  for i in 0..100 {
    news.announce(Notice { hour: 0, speaker: "bo", text: "{i}" })
  }

  news.tell("ann", Notice { hour: 0, text: "again" })

  lines = news.since(0, "ann").map(notice => notice.line())
  expect lines.size == 32 and lines[..2] == ["for ann", "bo says: 70"] and lines[31] == "again"
  expect news.since(news.latest - 2, "anna").map(notice => notice.text) == ["99"]
  expect news.since(news.latest, "ann").is_empty()
}
