// What the fiddler would lose by a step through a door or a gangway.

pub data Cost { ends_tune: Bool, left_behind: List<Size>, loses_gig: Bool }

pub fn Cost.is_free(self) -> Bool {
  not @ends_tune and @left_behind.is_empty() and not @loses_gig
}

// Says whether all of this is in `other` too.
pub fn Cost.is_within(self, other: Cost) -> Bool {
  (other.ends_tune or not @ends_tune)
    and @left_behind.all(id => other.left_behind.has(id))
    and (other.loses_gig or not @loses_gig)
}

// Returns as much of this as is in `other` too.
pub fn Cost.shared_with(self, other: Cost) -> Cost {
  Cost {
    ends_tune: @ends_tune and other.ends_tune,
    left_behind: @left_behind.filter(id => other.left_behind.has(id)),
    loses_gig: @loses_gig and other.loses_gig,
  }
}
