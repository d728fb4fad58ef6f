// What gardeners have said, and notices of what has happened to their plants and permissions.
import server/store
import ./calendar { Hour }
import ./names { Name }

// This many public lines are kept. So are this many notices about each gardener's plants, and this
// many of their notices of permission, so that no kind can push out another. The notice of a gift
// counts as one of permission.
const max_kept = 30

// No gardener has this name.
const everyone = ""

// Notices are numbered from 1, in the order that they were posted.
pub type NoticeNumber = Size

pub data Notice { hour: Hour, speaker: Name? = none, text: Text }

// The keys begin with the audience: a gardener's name, or `everyone`.
type Notices = store.Table<(Text, NoticeNumber), Notice>

pub type News {
  notices: Notices = store.Table(),  // The public lines, and the notices about plants.
  permissions: Notices = store.Table(),
  pub readonly latest: NoticeNumber = 0,
}

pub News is store.Tables

pub fn News.new() -> News { News {} }

pub fn News.tell_of_plant(edit self, owner: Name, notice: Notice) {
  post(edit @notices, edit @latest, owner, notice)
}

pub fn News.tell_of_permission(edit self, helper: Name, notice: Notice) {
  post(edit @permissions, edit @latest, helper, notice)
}

pub fn News.announce(edit self, notice: Notice) {
  post(edit @notices, edit @latest, everyone, notice)
}

fn post(edit notices: Notices, edit latest: NoticeNumber, audience: Str, notice: Notice) {
  claim every other: Text, number: NoticeNumber {
    other == audience or identical(notices.row((other, number)), (old notices).row((other, number)))
  }

  latest += 1
  notices.insert((audience, latest), notice)
  if notices.count_under(audience) > max_kept {
    for oldest in notices.all().under(audience).limit(1).keys() { notices.remove(oldest) }
  }
}

// Returns the notices after `seen` that are for this gardener, with the oldest first.
pub fn News.since(self, seen: NoticeNumber, gardener: Name) -> List<Notice> {
  of_plants = @notices.all().under(gardener).after((gardener, seen)).to_list()
  of_permission = @permissions.all().under(gardener).after((gardener, seen)).to_list()
  public = @notices.all().under(everyone).after((everyone, seen)).to_list()
  unseen = of_plants + of_permission + public
  unseen.sorted_by((((_, number), _)) => number).map(((_, notice)) => notice)
}

// No notice about this gardener's plants has been added, changed or dropped.
pub spec fn News.has_same_plant_notices(self, before: News, gardener: Name) -> Bool {
  every number: NoticeNumber {
    identical(@notices.row((gardener, number)), before.notices.row((gardener, number)))
  }
}

pub fn Notice.line(self) -> Text {
  if @speaker is some(name) { "{name} says: {@text}" } else { @text }
}
