// The controls for picking a wheel and changing it.
import icons { Icon }
import ../rules/change { Dial }
import ../state/studio
import ../state/tinkering
import ./entry { Entry }
import ./keys

live on_bench = studio.free_wheels[studio.picked]

pub view Bench() {
  // Why the last entry was turned down, if it was.
  var refusal = ""

  // On a phone, the bench opens below the screen's edge.
  task come_into_view {
    await next_draw()
    Window.scroll_into_view("bench")
  }

  task drop_refusal {
    restart on studio.drawn, studio.rig.changes

    @refusal = ""
  }

  <section id="bench" class="bench" aria-label="Bench">
    <Picker refusal={edit @refusal}/>
    <Setting dial={:size} refusal={edit @refusal}/>
    <Setting dial={:turns} refusal={edit @refusal}/>
    <Direction/>
    <Setting dial={:start} refusal={edit @refusal}/>
    <div class="undoing">
      <button
        class="small"
        aria-disabled={not studio.rig.is_changed(studio.picked)}
        on.click={tinkering.put_back()}
      >
        "Put back"
      </button>
      <button
        class="small"
        aria-disabled={studio.rig.is_as_built()}
        on.click={tinkering.put_all_back()}
      >
        "Put all back"
      </button>
    </div>
    <p class="tally muted" role="status">
      {tally(studio.rig.changed_on_wall(), studio.rig.changed_off_wall())}
    </p>
    <p class="refusal" role="alert">{@refusal}</p>
  </section>
}

fn tally(on_wall: Size, off_wall: Size) -> Text {
  match (on_wall + off_wall, off_wall) {
    (0, _) => "No wheel is changed."
    (1, 0) => "1 wheel is changed, and none is off the wall."
    (1, _) => "1 wheel is changed, and is off the wall."
    (changed, 0) => "{changed} wheels are changed, and none is off the wall."
    (changed, 1) => "{changed} wheels are changed, and 1 is off the wall."
    (changed, _) => "{changed} wheels are changed, and {off_wall} are off the wall."
  }
}

fn refusal_for(label: Str, lowest: Int, highest: Int) -> Text {
  "{label} must be a whole number from {lowest} to {highest}."
}

view Picker(edit refusal: Text) {
  live number: Int = studio.picked + 1
  live count = studio.rig.count()

  fn enter(typed: Int?) {
    if typed is some(wanted) and 1 <= wanted <= @count {
      studio.pick(wanted - 1)
      @refusal = ""
    } else {
      @refusal = refusal_for("Wheel", 1, @count)
    }
  }

  // This leaves any refusal, which may be of an entry that this very click has ended.
  fn step(by: Int) {
    if 1 <= @number + by <= @count { studio.pick(@number + by - 1) }
  }

  <div class="picker">
    <button class="small" aria-disabled={@number == 1} on.click={step(-1)}>
      <Icon name={icons.chevron_left}/>"Previous"
    </button>
    <span class="pick">
      "Wheel"
      <Entry
        label="Wheel"
        shown="{@number}"
        on.enter={enter(value)}
        on.up={step(1)}
        on.down={step(-1)}
      />
      "of {@count}"
    </span>
    <button class="small" aria-disabled={@number == @count} on.click={step(1)}>
      "Next"<Icon name={icons.chevron_right}/>
    </button>
  </div>
}

view Setting(dial: Dial, edit refusal: Text) {
  live shown = dial.reading(@on_bench)
  live below = dial.below(@shown)
  live above = dial.above(@shown)

  // A wheel's own value may be between the slider's stops, or past its ends.
  live thumb: Int = @shown.round().to_int_clamped(dial.lowest, dial.highest)

  fn enter(typed: Int?) {
    is_taken = typed is some(number) and tinkering.set_dial(dial, number)
    @refusal = if is_taken { "" } else { refusal_for(dial.label, dial.lowest, dial.highest) }
  }

  fn step_to(next: Int?) {
    if next is not none { enter(next) }
  }

  <div class="setting">
    {dial.label}
    <input
      type="range"
      aria-label="{dial.label} slider"
      aria-valuetext="{@shown} {dial.unit}"
      min={dial.lowest}
      max={dial.highest}
      value={@thumb}
      on.input={enter(value)}
      on.keydown={step_to(keys.step_slider(event, @below, @above))}
    />
    <Entry
      label={dial.label}
      shown="{@shown}"
      on.enter={enter(value)}
      on.up={step_to(@above)}
      on.down={step_to(@below)}
    />
    <span class="muted">{dial.unit}</span>
  </div>
}

view Direction() {
  <div class="segmented" role="group" aria-label="Direction">
    <button aria-pressed={@on_bench.turns > 0} on.click={tinkering.set_clockwise(true)}>
      "Clockwise"
    </button>
    <button aria-pressed={@on_bench.turns < 0} on.click={tinkering.set_clockwise(false)}>
      "Counterclockwise"
    </button>
  </div>
}
