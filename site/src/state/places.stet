// The places in the tab's history, and the copy of her work that the tab keeps for each.
import browser
import ../rules/link { Link }

// A browser that has no Navigation API can't name the place, so nothing is kept there.
pub fn present() -> Text? {
  if window.supports("navigation") { window.navigation.current_entry?.key } else { none }
}

// Whether the page was loaded by a reload, Back or Forward, and not by a link.
pub fn is_revisited() -> Bool {
  window.navigation.activation?.navigation_type is some(:reload | :traverse)
}

fn storage_key() -> Text? { "work at {try present()}" }

pub fn kept() -> Link? { Link.from_address(try Storage.get(:tab, try storage_key())) }

pub fn keep(address: Href) {
  key = storage_key() else return

  // If there's no room, an older change mustn't stay to overrule the address.
  if not Storage.set(:tab, key, address) { forget() }
}

pub fn forget() { _ = Storage.set(:tab, storage_key() else return, none) }
