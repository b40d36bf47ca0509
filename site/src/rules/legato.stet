// Hears legato playing as if it were detached.
//
// When two keys overlap by less than the margin, and each is also down for at least that long
// without the other, the older counts as let go just before the newer went down. That can't be
// known at once, so a press may wait in a queue, and whatever happens next waits behind it.
import ./notes { KeyNumber }

const margin = 150ms

pub type Finger = pointer(id: Int) | typing(code: Text) | tapping(KeyNumber)

pub type Event<T> = press(Finger, KeyNumber) | lift(Finger) | other(T)

data Entry<T> { at: MonotonicTime, event: Event<T> }
data Press { at: MonotonicTime, key: KeyNumber }

// `down` has the keys that are down, going by the events that have left the queue.
pub type Queue<T> { waiting: List<Entry<T>>, down: Map<Finger, Press> }

pub fn Queue.new() -> Queue<T> { Queue { waiting: [], down: Map() } }

pub fn Queue.add(edit self, take event: Event<T>, now: MonotonicTime) {
  claim identical(@waiting, old @waiting + [Entry { at: now, event }])

  @waiting.push(Entry { at: now, event })
}

pub fn Queue.keys_down(self) -> List<KeyNumber> { @down.values().map(press => press.key) }

// When the next event can leave, unless a key that's let go before then changes that.
pub fn Queue.ready_at(self) -> MonotonicTime? {
  first = try @waiting.first()
  may_be_legato = first.event is :press(_, _) and @down.any((_, it) => first.at - it.at >= margin)
  if not may_be_legato or @newer_up() is not none { return first.at }
  lift = @waiting.find_last_where(it => it.event is :lift(_) and it.at - first.at < margin)
  @waiting[lift else 0].at + margin
}

// Gives the events in the order that they'd have if the playing were detached.
pub fn Queue.next(edit self, now: MonotonicTime) -> Event<T>? {
  // Nothing waits for more than 300 ms.
  claim if result is none {
    identical(self, old self) and (@waiting.is_empty() or now - @waiting[0].at < 300ms)
  }

  // Nothing is lost or repeated, and only a lift ever goes out of turn.
  claim if result is some(event) {
    any position in 0..old @waiting.size {
      identical(event, (old @waiting)[position].event)
        and identical(@waiting, (old @waiting)[..position] + (old @waiting)[position + 1..])
        and (position == 0 or event is :lift(_))
    }
  }

  if now < try @ready_at() { return none }
  entry = @waiting.remove(@find_late_lift(now) else 0)
  match entry.event {
    :press(finger, key) => @down[finger] = Press { at: entry.at, key }
    :lift(finger) => _ = @down.swap_remove(finger)
    :other(_) => {}
  }

  entry.event
}

// Finds a lift that counts as coming before the first event.
fn Queue.find_late_lift(self, now: MonotonicTime) -> Size? {
  newer = try @waiting.first()
  if newer.event is not :press(_, _) { return none }
  newer_up = @newer_up() else now
  for finger, older in @down {
    lift = @find_lift(finger, 0) else continue
    older_up = @waiting[lift].at
    is_each_alone = newer.at - older.at >= margin and newer_up - older_up >= margin
    if older_up - newer.at < margin and is_each_alone { return lift }
  }

  none
}

// When the first event's key came up, if it has. Of several that went down at the same instant, the
// longest counts, so their order makes no difference.
fn Queue.newer_up(self) -> MonotonicTime? {
  var up = (try @waiting.first()).at
  for position, entry in @waiting {
    if entry.at == @waiting[0].at and entry.event is :press(finger, _) {
      up = max(up, @waiting[try @find_lift(finger, position)].at)
    }
  }

  up
}

fn Queue.find_lift(self, finger: Finger, from: Size) -> Size? {
  from + try @waiting[from..].find_where(it => it.event is :lift(lifted) and lifted == finger)
}
