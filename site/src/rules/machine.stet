// The wheels that are on the wall, and which of them are changed or jammed.
import ./chain
import ./change { Change, Changes }
import ./fit { Fit }
import ./tolerance { Stray }
import ./vector { Vector }
import ./wheel { Tick, Wheel }

// `jams` has an entry for each mounted wheel, which is the tick that it was jammed at, if it was.
// The jams and the changes are kept apart from the wheels in `fit`, so freeing a wheel or putting
// it back has nothing to work out again.
pub type Machine {
  pub readonly fit: Fit,
  pub readonly tolerance: Stray,
  pub readonly changes: Changes,
  pub readonly jams: List<Tick?>,
}
  claim @fit.is_first_to_meet(@jams.size, @tolerance)
  // There's always a wheel on the wall.
  claim @jams.size >= 1

pub fn Machine.new(take fitted: Fit, limit: Stray) -> Machine {
  require limit < fitted.strays[0]

  claim identical(result.fit, fitted) and result.tolerance == limit
  claim result.is_free() and result.is_as_built()

  jams: List<Tick?> = List.filled(fitted.count_for(limit), none)
  Machine { fit: fitted, tolerance: limit, changes: change.no_changes(), jams }
}

pub fn Machine.count(self) -> Size { @jams.size }
pub fn Machine.is_jammed(self, index: Size) -> Bool { @jams[index] is not none }

pub spec fn Machine.is_free(self) -> Bool {
  every jam in @jams { jam is none }
}

pub fn Machine.jammed(self) -> List<Size> {
  claim result.size == @jams.count(jam => jam is not none)
  claim every index: Size {
    result.has(index) == (index < @jams.size and @jams[index] is not none)
  }

  var found = List<Size>()
  for index, jam in @jams {
    if jam is not none { found.push(index) }
  }

  found
}

pub fn Machine.is_changed(self, index: Size) -> Bool { not @changes[index].is_empty() }

// Whether no wheel is changed, on the wall or off it.
pub fn Machine.is_as_built(self) -> Bool {
  claim result == every made in @changes { made == Change {} }

  @changes.all(made => made.is_empty())
}

pub fn Machine.changed_on_wall(self) -> Size {
  claim (result == 0) == every index in 0..@jams.size { @changes[index] == Change {} }

  @changes[..@count()].count(made => not made.is_empty())
}

pub fn Machine.changed_off_wall(self) -> Size {
  @changes[@count()..].count(made => not made.is_empty())
}

// The mounted wheels with their changes, as they'd turn with no jams.
pub fn Machine.free_wheels(self) -> List<Wheel> {
  claim result.size == @jams.size
  claim every index, free in result {
    identical(free, @changes[index].applied_to(@fit.wheels[index])) and free.turns != 0
  }

  // A change to a wheel that's off the wall does nothing to those that are on it.
  claim if @changed_on_wall() == 0 { identical(result[..], @fit.wheels[..@jams.size]) }

  List.filled_by(@count(), index => @changes[index].applied_to(@fit.wheels[index]))
}

// The mounted wheels, as they turn now. Each entry in `jams` shows here as a stuck wheel.
pub fn Machine.wheels(self) -> List<Wheel> {
  claim result.size == @jams.size
  claim every index, jam in @jams { (result[index].turns != 0) == (jam is none) }
  claim every index, jam in @jams {
    match jam {
      some(tick) => result[index].is_stuck_as(@free_wheels()[index], tick)
      none => identical(result[index], @free_wheels()[index])
    }
  }

  free = @free_wheels()
  List.filled_by(@count(), index => match @jams[index] {
    some(tick) => free[index].stuck_at(tick)
    none => free[index]
  })
}

// The mounted wheels that aren't jammed.
pub fn Machine.turning(self) -> List<Wheel> {
  claim identical(result, @wheels().filter(it => it.turns != 0))
  claim if @is_free() { identical(result, @wheels()) }

  @wheels().filter(it => not it.is_stuck())
}

// Where the first axle is. The stuck arms would shove the picture aside, so the whole machine sits
// back by as much.
pub fn Machine.hub(self) -> Vector {
  spec stuck = @wheels().filter(it => it.turns == 0)
  claim identical(result, @fit.target.hub - chain.end_of_chain(Vector {}, stuck, 0))
  claim if @is_free() { identical(result, @fit.target.hub) }

  @fit.target.hub - chain.brush(Vector {}, @wheels().filter(it => it.is_stuck()), 0)
}

// The line that's painted on the wall, which is what the unjammed wheels draw by themselves.
pub fn Machine.picture(self) -> List<Vector> {
  claim chain.is_picture_of(result, @fit.target.hub, @turning())
  claim identical(result[chain.picture_steps], result[0])

  // As built, the stray that the page reports is this very line's, and is within the tolerance
  // unless there's no wheel left to add.
  claim if @is_free() and @changed_on_wall() == 0 {
    every limit: Stray {
      fit.retraces(@fit.target, result, limit) == (@fit.strays[@jams.size] <= limit)
    }
  }

  claim if @is_free() and @changed_on_wall() == 0 and @jams.size < @fit.wheels.size {
    fit.retraces(@fit.target, result, @tolerance)
  }

  chain.picture(@fit.target.hub, @turning())
}

// How far a picture strays from the doodle.
pub fn Machine.stray_of(self, line: [Vector]) -> Stray {
  require line.size == chain.picture_steps + 1

  claim every limit: Stray { fit.retraces(@fit.target, line, limit) == (result <= limit) }

  // It's measured just as the stray as built is.
  claim if @changed_on_wall() == 0 and chain.is_picture_of(line, @fit.target.hub, @free_wheels()) {
    result == @fit.strays[@jams.size]
  }

  fit.worst_stray(@fit.target, line)
}

// A wheel that stays on keeps its jam. One that's taken off loses it, so no jam is ever hidden.
pub fn Machine.set_tolerance(edit self, limit: Stray) {
  require limit < @fit.strays[0]

  claim @tolerance == limit and identical(@fit, old @fit)
  claim identical(@changes, old @changes)
  claim every index, jam in @jams {
    if index < old @count() { jam == (old @jams)[index] } else { jam is none }
  }

  @jams = List.filled_by(@fit.count_for(limit), index => if index < @jams.size {
    @jams[index]
  } else {
    none
  })

  @tolerance = limit
}

// Jams a wheel where it stands at `tick`, or frees it if it's jammed.
pub fn Machine.toggle(edit self, index: Size, tick: Tick) {
  require index < @count()

  claim @count() == old @count()
  claim identical(@fit, old @fit) and @tolerance == old @tolerance
  claim identical(@changes, old @changes)
  claim if not old @is_jammed(index) { @jams[index] == tick }
  claim every other, jam in @jams {
    if other == index { (jam is none) == old @is_jammed(index) } else { jam == (old @jams)[other] }
  }

  @jams[index] = if @is_jammed(index) { none } else { tick }
}

pub fn Machine.free_all(edit self) {
  claim @is_free() and @jams.size == old @jams.size
  claim identical(@fit, old @fit) and @tolerance == old @tolerance
  claim identical(@changes, old @changes)

  @jams.fill(none)
}

// A wheel is freed if its changes aren't what they were. The other jams stay.
pub fn Machine.set_changes(edit self, take next: Changes) {
  claim identical(@changes, next) and @count() == old @count()
  claim identical(@fit, old @fit) and @tolerance == old @tolerance
  claim every index, jam in @jams {
    if next[index] == (old @changes)[index] { jam == (old @jams)[index] } else { jam is none }
  }

  @jams = List.filled_by(@count(), index => if next[index] == @changes[index] {
    @jams[index]
  } else {
    none
  })

  @changes = next
}
