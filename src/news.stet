// What gardeners have said, and notices of what has happened to their plants.
import server/store
import ./calendar { Hour }
import ./names { Name }

// This many are kept for each gardener, and as many for everyone, so chat can't push a notice out.
const max_kept = 30

// No gardener has this name.
const everyone = ""

// Notices are numbered from 1, in the order that they were posted.
pub type NoticeNumber = Size

pub data Notice { hour: Hour, speaker: Name? = none, text: Text }

pub type News {
  notices: store.Table<(Text, NoticeNumber), Notice> = store.Table(),
  pub readonly latest: NoticeNumber = 0,
}

pub News is store.Tables

pub fn News.new() -> News { News {} }

pub fn News.tell(edit self, gardener: Name, notice: Notice) { @post(gardener, notice) }
pub fn News.announce(edit self, notice: Notice) { @post(everyone, notice) }

fn News.post(edit self, audience: Str, notice: Notice) {
  @latest += 1
  @notices.insert((audience, @latest), notice)
  if @notices.count_under(audience) > max_kept {
    for oldest in @notices.all().under(audience).limit(1).keys() { @notices.remove(oldest) }
  }
}

// Returns the notices after `seen` that are for this gardener, with the oldest first.
pub fn News.since(self, seen: NoticeNumber, gardener: Name) -> List<Notice> {
  own = @notices.all().under(gardener).after((gardener, seen)).to_list()
  public = @notices.all().under(everyone).after((everyone, seen)).to_list()
  (own + public).sorted_by((((_, number), _)) => number).map(((_, notice)) => notice)
}

// No notice about this gardener's plants has been added, changed or dropped.
pub spec fn News.has_same_plant_notices(self, before: News, gardener: Name) -> Bool {
  every number: NoticeNumber {
    identical(@notices.row((gardener, number)), before.notices.row((gardener, number)))
  }
}

pub fn Notice.line(self) -> Text {
  if @speaker is some(name) { "{name} says: {@text}" } else { @text }
}
