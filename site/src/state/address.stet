// The address holds the doodle. So a reload keeps it, Back brings back the one before, and a link
// shares it. Browsers don't send what follows the # to any server.
import browser
import router
import widgets/toasts
import ../rules/doodle { Doodle }
import ../rules/link
import ../rules/presets
import ./shelf
import ./studio

// Whether the wall has had a doodle that isn't a preset, since the page was loaded.
pub var has_shown_own = false

pub fn go_to(drawn: Doodle) {
  // The doodle that's on the wall may have left the gallery, and been drawn again.
  if drawn == studio.drawn { shelf.keep(drawn) } else { router.step("#{link.encode(drawn)}") }
}

task follow_address {
  restart on router.fragment()

  drawn = link.decode(router.fragment()) catch refusal {
    toasts.show(words_for(refusal), kind: :warning)
    router.replace("#{link.encode(studio.drawn)}")
    return
  }

  // A refused link leads back to the wall's doodle, and that doesn't count as opening it.
  if drawn == studio.drawn { return }
  if not presets.is_preset(drawn) { @has_shown_own = true }
  shelf.keep(drawn)
  studio.mount(drawn)
}

table words_for(refusal: link.Refusal) -> Str {
  :unreadable => "The doodle in that link couldn’t be read."
  :too_long   => "The doodle in that link is too long for the wheels to follow."
}

pub action copy_link() {
  skip if running

  if await Clipboard.write("{window.origin}{router.url}") {
    toasts.show("Copied a link to this doodle.", kind: :success)
  } else {
    toasts.show("The link couldn’t be copied, but it’s the one in the address bar.", kind: :warning)
  }
}
