// The creek that's in the page's address.
import router
import ./rules/levels { Level }

// Returns none if the address has no creek, and fails with a Flaw if it has a bad one.
pub fn linked_level() -> Level? {
  Level.built(try router.query("creek"), router.query("name") else "")
}

// Takes any link out of the address, so that a reload doesn't bring it back.
pub fn forget() {
  if router.query("creek") is none { return }
  (path, _) = router.url.cut('?')
  router.replace(Href.on_this_site(path) else "/")
}
