// Links to creeks, and the one that's in the page's address.
import browser
import router
import ./rules/layout { Flaw }
import ./rules/levels { Level }
import ./rules/names { tidy_name }
import ./rules/shelf { Kept }

pub type Link = absent | playable(Level) | bad(Flaw)

// The link that was in the address when the page opened.
pub var opened_with = read_address()

fn read_address() -> Link {
  code = router.query("creek") else return :absent
  :playable(Level.built(code, router.query("name") else "") catch Flaw(flaw) { return :bad(flaw) })
}

// Takes any link out of the address, so that a reload doesn't bring it back.
pub fn forget() {
  if router.query("creek") is none { return }
  router.replace(Href.on_this_site(window.location.pathname) else "/")
}

// Puts a creek's link in the address, so that a reload brings it back.
pub fn remember(kept: Kept) {
  router.replace(Href.on_this_site(path_to(kept)) else "/?creek={kept.code}&name={kept.name}")
}

// If the address has this creek's link, this stops a reload from bringing back an older name.
pub fn correct_name(kept: Kept) {
  if router.query("creek") != kept.code { return }
  if tidy_name(router.query("name") else "") != kept.name { remember(kept) }
}

pub fn link_to(kept: Kept) -> Text { "{window.origin}{path_to(kept)}" }

fn path_to(kept: Kept) -> Text {
  "{window.location.pathname}?creek={kept.code}&name={kept.name.percent_encode()}"
}

// A test's browser never refuses to copy, so a test of that has to stand in for it.
pub port Copier {
  write(link: Str) within forever -> copied | refused
}

pub data BrowserClipboard {}

pub BrowserClipboard is Copier {
  fn write(self, link: Str) -> Copier.write {
    if await Clipboard.write(link) { :copied } else { :refused }
  }
}
