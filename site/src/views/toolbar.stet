import ../state/walk { Pace }

pub view Toolbar() {
  <div class="row toolbar">
    <div class="segmented" role="group" aria-label="The donkey’s pace">
      for pace in Pace.all {
        <button aria-pressed={pace == walk.pace} on.click={walk.set_pace(pace)}>
          {pace.label}
        </button>
      }
    </div>
  </div>
}
