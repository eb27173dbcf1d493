// Keeps the album in the browser's storage. Each doodle has a key of its own, which ends with its
// link and holds the time that it was kept. If they shared one, two tabs that saved at the same
// moment could lose a doodle, since storage has no lock.
import storage
import time
import ../rules/album { Album }
import ../rules/doodle { Doodle }
import ../rules/link

const prefix = "doodle/"

data Entry { name: Text, drawn: Doodle, kept_at: Moment }

// The browser wouldn't store these, so they last for this visit.
var unsaved = List<Entry>()

pub var own = album_of(entries())

live _other_tabs = storage.watch(prefix, on.outside_change: read_again())

fn read_again() { @own = album_of(entries()) }

pub fn keep(drawn: Doodle) {
  earlier = entries()
  @own = album_of(earlier)
  if not @own.add(drawn) { return }

  // It's the newest even if the clock has been put back.
  kept_at = max(Clock.now(), (earlier.last()?.kept_at else Moment.epoch()) + 1ms)
  name = prefix + link.encode_doodle(drawn)
  @unsaved.retain(entry => entry.name != name and @own.doodles.has(entry.drawn))
  if not Storage.set(:local, name, "{kept_at}") {
    @unsaved.push(Entry { name, drawn, kept_at })
    return
  }

  for entry in earlier {
    if not @own.doodles.has(entry.drawn) { _ = Storage.set(:local, entry.name, none) }
  }
}

pub fn forget_all() {
  for name in stored_names() { _ = Storage.set(:local, name, none) }
  @unsaved.clear()
  read_again()
}

fn stored_names() -> List<Text> {
  Storage.keys(:local).filter(name => name.starts_with(prefix))
}

// The oldest comes first.
fn entries() -> List<Entry> {
  names = stored_names().filter(name => @unsaved.all(entry => entry.name != name))
  (names.filter_map(stored_entry) + @unsaved).sorted_by(entry => entry.kept_at)
}

fn stored_entry(name: Str) -> Entry? {
  kept_at = try time.parse(try Storage.get(:local, name))
  drawn = link.decode_doodle(name[prefix.size..]) catch _ { return none }
  Entry { name, drawn, kept_at }
}

fn album_of(oldest_first: [Entry]) -> Album {
  var built = Album()
  for entry in oldest_first { _ = built.add(entry.drawn) }
  built
}
