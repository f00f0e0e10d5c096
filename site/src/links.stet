// Links to a puzzle, such as ?mask=skull&grade=deep&no=12.
import browser
import router
import widgets/toasts
import ./rules/grades { Grade }
import ./rules/ids { PuzzleId, read_number }
import ./rules/masks { Mask }
import ./words

// The puzzle that the page's address names.
pub fn followed() -> PuzzleId? {
  PuzzleId {
    mask: try Mask.from_name(try router.query("mask")),
    grade: try Grade.from_name(try router.query("grade")),
    number: try read_number(try router.query("no")),
  }
}

// An address with none of the three parts isn't meant as a link.
pub fn is_in_address() -> Bool {
  ["mask", "grade", "no"].any(part => router.query(part) is not none)
}

// A server may take several slashes for one, but a link that starts with two names another site.
fn own_path() -> Text {
  "/" + window.location.pathname.trim_start_chars(ascii_set("/"))
}

// Takes the link out of the address, so that a reload doesn't follow it again.
pub fn forget() {
  if not is_in_address() { return }
  router.replace(Href.on_this_site(own_path()) else panic("the page is on its site"))
}

pub fn copy_to_clipboard(id: PuzzleId) {
  page = window.location.origin + own_path()
  link = "{page}?mask={id.mask.name}&grade={id.grade.name}&no={id.number}"
  if await Clipboard.write(link) {
    toasts.show(words.link_copied, kind: :success)
  } else {
    toasts.show("{words.link_not_copied} {link}", kind: :warning, duration: 0s)
  }
}
