// What gardeners have said, and notices of what has happened to their plants and permissions.
import server/store
import ./calendar { Hour }
import ./names { Name }

// The first two are for everyone, and the others for the gardener that they name.
pub type Kind =
  | public  // Speech, or a change of season.
  | best_harvest
  | plant_loss(Name)  // Someone else has pruned a plant of theirs, or it has died.
  | permission_or_gift(Name)

// This many of each kind are kept, so that no kind can push out another.
const max_kept = 30

// No gardener has this name.
const everyone = ""

// Notices are numbered from 1, in the order that they were posted.
pub type NoticeNumber = Size

pub data Notice { hour: Hour, speaker: Name? = none, text: Text }

// The keys begin with the audience: a gardener's name, or `everyone`.
type Notices = store.Table<(Text, NoticeNumber), Notice>

// For each audience, the newest of its notices that has been pushed out, of whatever kind.
type Dropped = store.Table<Text, NoticeNumber>

pub type News {
  // Saved gardens have these two kinds in one table, where their audiences keep them apart.
  public_and_losses: Notices = store.Table(),
  permissions_and_gifts: Notices = store.Table(),
  pub readonly best_harvests: Notices = store.Table(),
  pub readonly latest: NoticeNumber = 0,
  dropped: Dropped = store.Table(),
}

pub News is store.Tables {
  public_and_losses as "notices"
  permissions_and_gifts as "permissions"
}

pub fn News.new() -> News { News {} }

pub fn News.post(edit self, kind: Kind, notice: Notice) {
  claim kind is :best_harvest or identical(@best_harvests, old @best_harvests)
  claim kind is :public | :plant_loss(_) or identical(@public_and_losses, old @public_and_losses)

  // No other audience's notices change.
  claim every other: Text, number: NoticeNumber {
    key = (other, number)
    other == kind.audience()
      or (identical(@public_and_losses.row(key), (old @public_and_losses).row(key))
        and identical(@permissions_and_gifts.row(key), (old @permissions_and_gifts).row(key))
        and identical(@best_harvests.row(key), (old @best_harvests).row(key)))
  }

  audience = kind.audience()
  edit notices = match kind {
    :public | :plant_loss(_) => @public_and_losses
    :permission_or_gift(_) => @permissions_and_gifts
    :best_harvest => @best_harvests
  }

  @latest += 1
  notices.insert((audience, @latest), notice)
  if notices.count_under(audience) > max_kept {
    for oldest in notices.all().under(audience).limit(1).keys() {
      prove oldest.0 == audience
      notices.remove(oldest)
      @dropped.put(audience, max(oldest.1, @dropped.get(audience) else 0))
    }
  }
}

fn Kind.audience(self) -> Str {
  match self {
    :public | :best_harvest => everyone
    :plant_loss(gardener) | :permission_or_gift(gardener) => gardener
  }
}

// Returns the notices after `seen` that are for this gardener, with the oldest first.
pub fn News.since(self, seen: NoticeNumber, gardener: Name) -> List<Notice> {
  of_plants = @public_and_losses.all().under(gardener).after((gardener, seen)).to_list()
  of_permission = @permissions_and_gifts.all().under(gardener).after((gardener, seen)).to_list()
  public = @public_and_losses.all().under(everyone).after((everyone, seen)).to_list()
  of_harvests = @best_harvests.all().after((everyone, seen)).to_list()
  unseen = of_plants + of_permission + public + of_harvests
  unseen.sorted_by((((_, number), _)) => number).map(((_, notice)) => notice)
}

// Says whether a notice for this gardener came after `seen`, and is no longer kept.
pub fn News.has_dropped_since(self, seen: NoticeNumber, gardener: Name) -> Bool {
  (@dropped.get(everyone) else 0) > seen or (@dropped.get(gardener) else 0) > seen
}

// No notice about this gardener's plants has been added, changed or dropped.
pub spec fn News.has_same_plant_notices(self, before: News, gardener: Name) -> Bool {
  every number: NoticeNumber {
    identical(
      @public_and_losses.row((gardener, number)),
      before.public_and_losses.row((gardener, number)),
    )
  }
}

pub fn Notice.line(self) -> Text {
  if @speaker is some(name) { "{name} says: {@text}" } else { @text }
}
