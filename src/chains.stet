// The positions in a list that haven't been removed, each of which knows its nearest neighbors.

// The first position has -1 before it, and the last has the list's size after it.
pub data Link { before: Int, after: Size, is_removed: Bool = false }

pub type Chain { pub readonly links: List<Link> }
  claim every at in 0..@links.size {
    if not @links[at].is_removed { is_linked(@links, at) }
  }

// Its neighbors are the nearest positions that haven't been removed.
pub spec fn is_linked(links: [Link], at: Int) -> Bool {
  0 <= at < links.size
    and -1 <= links[at].before < at < links[at].after <= links.size
    and (links[at].before == -1 or not links[links[at].before].is_removed)
    and (links[at].after == links.size or not links[links[at].after].is_removed)
    and every i in links[at].before + 1..links[at].after { i == at or links[i].is_removed }
}

pub fn Chain.new(size: Size) -> Chain {
  claim result.links.size == size and every link in result.links { not link.is_removed }

  Chain { links: List.filled_by(size, at => Link { before: at - 1, after: at + 1 }) }
}

pub fn Chain.has(self, at: Int) -> Bool { 0 <= at < @links.size and not @links[at].is_removed }

// Returns the position's neighbors, which are now each other's.
pub fn Chain.remove(edit self, at: Size) -> Link {
  proved require @has(at)
  claim result == (old @links)[at] and @links.size == old @links.size
  claim every i in 0..@links.size {
    @links[i].is_removed == (i == at or (old @links)[i].is_removed)
  }

  claim every i in 0..@links.size {
    if i != at and i != result.before and i != result.after { @links[i] == (old @links)[i] }
  }

  link = @links[at]
  @links[at].is_removed = true
  if link.before >= 0 { @links[link.before].after = link.after }
  if link.after < @links.size { @links[link.after].before = link.before }
  link
}
