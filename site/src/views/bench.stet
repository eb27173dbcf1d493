// The controls for picking a wheel and changing it.
import icons { Icon }
import ../state/studio

pub view Bench() {
  // Why the last entry was turned down, if it was.
  var refusal = ""

  // On a phone, the bench opens below the screen's edge.
  task come_into_view {
    await next_draw()
    Window.scroll_into_view("bench")
  }

  <section id="bench" class="bench" aria-label="Bench">
    <Picker refusal={edit @refusal}/>
    <p class="refusal" role="alert">{@refusal}</p>
  </section>
}

fn refusal_for(label: Str, lowest: Int, highest: Int) -> Text {
  "{label} must be a whole number from {lowest} to {highest}."
}

view Picker(edit refusal: Text) {
  live number: Int = studio.picked + 1
  live count = studio.rig.count()

  fn enter(typed: Int?) {
    if typed is some(wanted) and 1 <= wanted <= @count {
      studio.pick(wanted - 1)
      @refusal = ""
    } else {
      @refusal = refusal_for("Wheel", 1, @count)
    }
  }

  fn step(by: Int) {
    if 1 <= @number + by <= @count { enter(@number + by) }
  }

  <div class="picker">
    <button class="small" aria-disabled={@number == 1} on.click={step(-1)}>
      <Icon name={icons.chevron_left}/>"Previous"
    </button>
    <span class="pick">
      "Wheel"
      <Entry
        label="Wheel"
        shown="{@number}"
        on.enter={enter(value)}
        on.up={step(1)}
        on.down={step(-1)}
      />
      "of {@count}"
    </span>
    <button class="small" aria-disabled={@number == @count} on.click={step(1)}>
      "Next"<Icon name={icons.chevron_right}/>
    </button>
  </div>
}

// What's typed counts only at Enter or on leaving, or else a refused 31 would first have set 3.
view Entry(label: Str, shown: Text, on.enter: Int?, on.up, on.down) {
  <input
    class="entry"
    inputmode="numeric"
    autocomplete="off"
    aria-label={label}
    value={shown}
    on.change={on.enter(value.trim().to_int())}
    on.keydown.up.prevent={on.up()}
    on.keydown.down.prevent={on.down()}
  />
}
