// The bench, where one wheel at a time is picked and changed.
import ./studio

pub var is_open = false

// The wheel that's marked on the wall and in the rack.
pub live marked: Size? = if @is_open { studio.picked } else { none }

pub fn toggle() { @is_open = not @is_open }
