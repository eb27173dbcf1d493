import icons { Icon }
import ../state/address
import ../state/lens
import ../state/walk { Pace }

pub view Toolbar() {
  <div class="row toolbar">
    <div class="segmented" role="group" aria-label="The donkey’s pace">
      for pace in Pace.all {
        <button aria-pressed={pace == walk.pace} on.click={walk.set_pace(pace)}>
          {pace.label}
        </button>
      }
    </div>
    <button
      class="ghost"
      aria-label="Close-up"
      aria-pressed={lens.is_close}
      on.click={lens.set_close(not lens.is_close)}
    >
      <Icon name={icons.zoom_in}/><span class="wide-only">"Close-up"</span>
    </button>
    <button class="ghost" aria-label="Copy link" on.click={address.copy_link()}>
      <Icon name={icons.link}/><span class="wide-only">"Copy link"</span>
    </button>
  </div>
}
