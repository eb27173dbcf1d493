// The bench, where one wheel at a time is picked and changed.
import ../rules/change { Change, Dial }
import ./studio

pub var is_open = false

// The wheel that's marked on the wall and in the rack.
pub live marked: Size? = if @is_open { studio.picked } else { none }

live own = studio.rig.fit.wheels[studio.picked]
live so_far = studio.rig.changes[studio.picked]

pub fn toggle() { @is_open = not @is_open }

// Returns false, and changes nothing, if the number is out of the dial's range.
pub fn set_dial(dial: Dial, number: Int) -> Bool {
  change_picked(@so_far.with_dial(dial, number, @own) else return false)
  true
}

pub fn set_clockwise(wanted: Bool) {
  change_picked(Change { ..@so_far, is_reversed: wanted != (@own.turns > 0) })
}

pub fn put_back() { change_picked(Change {}) }
pub fn put_all_back() { studio.set_changes(change.no_changes()) }

fn change_picked(made: Change) {
  var next = studio.rig.changes
  next[studio.picked] = made
  studio.set_changes(next)
}
