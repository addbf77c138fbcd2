// The pages that each guest owns, in the order that they were granted. Each guest's are a linked
// list, so every call takes constant time, and nothing is left behind by a page that has gone.

import ../guard { Guest, Page }

// The oldest page is its own `older`, since every number may be a page's. The newest page's `newer`
// means nothing.
data Neighbors { older: Page = 0, newer: Page = 0 }

// `newest` means nothing if there are no pages. `cursor` is the next page of a walk.
data Chain { size: Int = 0, newest: Page = 0, cursor: Page? = none }

pub type Ledger { neighbors: List<Neighbors>, chains: List<Chain> }

pub fn Ledger.new(pages: Size, guests: Size) -> Ledger {
  Ledger { neighbors: List.filled(pages, Neighbors {}), chains: List.filled(guests, Chain {}) }
}

pub fn Ledger.size(self, guest: Guest) -> Size { @chains[Int(guest)].size }

// Makes a page that nobody owns the guest's newest.
pub fn Ledger.add(edit self, guest: Guest, page: Page) {
  edit chain = @chains[Int(guest)]
  if chain.size == 0 {
    @neighbors[page].older = page
  } else {
    @neighbors[page].older = chain.newest
    @neighbors[chain.newest].newer = page
  }

  chain.newest = page
  chain.size += 1
}

// The page has to be the guest's. A walk that hasn't reached it will leave it out.
pub fn Ledger.remove(edit self, guest: Guest, page: Page) {
  edit chain = @chains[Int(guest)]
  Neighbors { older, newer } = @neighbors[page]
  if chain.cursor == page {
    chain.cursor = if older == page { none } else { older }
  }

  if page == chain.newest {
    chain.newest = older
  } else if older == page {
    @neighbors[newer].older = newer
  } else {
    @neighbors[newer].older = older
    @neighbors[older].newer = newer
  }

  chain.size -= 1
}

// Starts a walk through the pages that the guest has now, from the newest to the oldest.
pub fn Ledger.start_walk(edit self, guest: Guest) {
  edit chain = @chains[Int(guest)]
  chain.cursor = if chain.size == 0 { none } else { chain.newest }
}

// Returns the walk's next page, or none if it's over.
pub fn Ledger.walk(edit self, guest: Guest) -> Page? {
  edit chain = @chains[Int(guest)]
  page = try chain.cursor
  older = @neighbors[page].older
  chain.cursor = if older == page { none } else { older }
  page
}
