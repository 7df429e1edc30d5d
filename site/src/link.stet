// Links to made towns. A town's code follows the #, so it never reaches a server.
import browser
import router
import widgets/toasts
import ./made_town { MadeTown }
import ./town_code { code_of, town_in }
import ./travel
import ./wording

const prefix = "town="

// A test's browser always lets the page copy, so a test puts one that refuses in this one's place.
pub port Copier {
  write(text: Str) within forever -> copied | refused
}

pub data BrowserCopier {}

pub BrowserCopier is Copier {
  fn write(self, text: Str) -> Copier.write {
    if await Clipboard.write(text) { :copied } else { :refused }
  }
}

pub fn link_to(made: MadeTown) -> Text {
  path = router.url.cut('#').0.cut('?').0
  "{window.origin}{path}#{prefix}{code_of(made)}"
}

// The code is then taken out of the address, or a reload would open its town again.
pub task follow {
  restart on router.fragment()

  fragment = router.fragment()
  is_cut_in_prefix = not fragment.is_empty() and prefix.starts_with(fragment)
  if not fragment.starts_with(prefix) and not is_cut_in_prefix { return }
  if town_in(fragment.strip_prefix(prefix) else "") is some(made) {
    refuse.stop()
    travel.go_to(:made(made))
  } else {
    refuse()
  }

  router.replace(Href.on_this_site(router.url.cut('#').0) else "/")
}

// This isn't a `notice`, since it would replace the news of a damaged save as the page opens.
action refuse() {
  restart if running

  _ = await toasts.show_with_button(wording.broken_link, "OK", kind: :warning, duration: 0s)
}
