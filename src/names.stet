// A file's name, and who may know of it. It's hidden by the same rules as a piece is marked.

pub type Visibility = unapproved | withheld(until: Moment) | published

// A new field has to fit in `Kit.room_to_postpone`.
pub data Name {
  path: Text,
  is_removed: Bool = false,      // Like a deleted piece, it stays until that's approved.
  was_removed: Bool = false,     // Adding the file again doesn't clear this. An approval does.
  hidden_until: Moment? = none,  // The latest time until which the draft hides the file.
  status: Visibility = :unapproved,
} where honors(status, hidden_until) and (was_removed or not is_removed)

// A hidden name is never available to offices, and doesn't fall due before its time.
fn honors(status: Visibility, hidden_until: Moment?) -> Bool {
  hidden = hidden_until else return true
  match status {
    :unapproved => true
    :withheld(until) => until >= hidden
    :published => false
  }
}

// The name of a plain kit's one document.
pub const plain: Name = Name { path: "", status: :published }

pub fn Name.remove(self) -> Name { Name { ..self, is_removed: true, was_removed: true } }

pub fn Name.add_again(self) -> Name { Name { ..self, is_removed: false } }

pub fn Name.hide(self, release: Moment) -> Name {
  require @status is not :published

  Name { ..@postpone(release), hidden_until: max(@hidden_until else release, release) }
}

pub fn Name.unhide(self) -> Name { Name { ..self, hidden_until: none } }

// Delays the approved edition's release of this name, if it's withheld.
pub fn Name.postpone(self, time: Moment?) -> Name {
  // It's never withheld for longer than anybody asked.
  claim result == self or (time is some(release) and result.status == :withheld(release))

  if @status is :withheld(until) and time is some(release) {
    Name { ..self, status: :withheld(max(until, release)) }
  } else {
    self
  }
}

// A name that isn't hidden falls due at once.
pub fn Name.approve(self, now: Moment) -> Name {
  status: Visibility = if @status is :published {
    :published
  } else {
    :withheld(@hidden_until else now)
  }

  Name { ..self, is_removed: false, was_removed: false, status }
}

pub fn Name.is_hidden_or_withheld(self, now: Moment) -> Bool {
  @status is :withheld(_) or (@hidden_until is some(time) and now < time)
}

pub fn Name.is_due(self, now: Moment) -> Bool { @status is :withheld(until) and until <= now }

pub fn Name.publish(self) -> Name { Name { ..self, hidden_until: none, status: :published } }
