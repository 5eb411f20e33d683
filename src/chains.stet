// The positions in a list that haven't been removed, each of which knows its nearest neighbors.

// The first position has -1 before it, and the last has the list's size after it.
pub data Link { before: Int, after: Size, is_removed: Bool = false }

pub type Chain { pub readonly links: List<Link> }

pub fn Chain.new(size: Size) -> Chain {
  Chain { links: List.filled_by(size, at => Link { before: at - 1, after: at + 1 }) }
}

pub fn Chain.has(self, at: Int) -> Bool { 0 <= at < @links.size and not @links[at].is_removed }

// Returns the position's neighbors, which are now each other's.
pub fn Chain.remove(edit self, at: Size) -> Link {
  link = @links[at]
  @links[at].is_removed = true
  if link.before >= 0 { @links[link.before].after = link.after }
  if link.after < @links.size { @links[link.after].before = link.before }
  link
}
