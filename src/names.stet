// A file's name, and who may know of it.

pub type Visibility = unapproved | published

pub data Name {
  path: Text,
  is_removed: Bool = false,  // Like a deleted piece, it stays until that's approved.
  status: Visibility = :unapproved,
}

// The name of a plain kit's one document.
pub const plain: Name = Name { path: "", status: :published }

pub fn Name.remove(self) -> Name { Name { ..self, is_removed: true } }

pub fn Name.add_again(self) -> Name { Name { ..self, is_removed: false } }

pub fn Name.approve(self) -> Name { Name { ..self, status: :published } }
