// The address holds the doodle, and any tinkering. So a reload keeps it, Back brings back the one
// before, and a link shares it. Browsers don't send what follows the # to any server.
import browser
import router
import widgets/toasts
import ../rules/doodle { Doodle }
import ../rules/link
import ../rules/presets
import ../rules/tolerance
import ./shelf
import ./studio

// Whether the wall has had a doodle that isn't a preset, since the page was loaded.
pub var has_shown_own = false

pub fn go_to(drawn: Doodle) {
  if drawn != studio.drawn or not studio.rig.is_as_built() {
    router.step("#{link.encode_doodle(drawn)}")
    return
  }

  // The doodle that's on the wall may have left the gallery, and been drawn again.
  shelf.keep(drawn)

  // It doesn't start over, but its tolerance comes within the slider's ends like any other's.
  studio.set_tolerance(tolerance.within_ends(studio.rig.tolerance))
}

// This adds no step to Back.
pub fn match_wall() { router.replace("#{link.encode_shared(studio.to_share())}") }

task follow_address {
  restart on router.fragment()

  opened = link.decode_shared(router.fragment()) catch refusal {
    toasts.show(words_for(refusal), kind: :warning)
    match_wall()
    return
  }

  // Tinkering and a refused link both lead to the wall's own address, and don't count as opening
  // it.
  if opened == studio.to_share() { return }
  if not presets.is_preset(opened.drawn) { @has_shown_own = true }
  shelf.keep(opened.drawn)
  studio.mount(opened)
}

table words_for(refusal: link.Refusal) -> Str {
  :unreadable => "The doodle in that link couldn’t be read."
  :too_long   => "The doodle in that link is too long for the wheels to follow."
}

pub action copy_link() {
  skip if running

  if await Clipboard.write("{window.origin}{router.url}") {
    toasts.show("Copied a link to this doodle.", kind: :success)
  } else {
    toasts.show("The link couldn’t be copied, but it’s the one in the address bar.", kind: :warning)
  }
}
