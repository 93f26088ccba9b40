// Why a request was rejected. The client gets "ERR" and the case's name.
pub type Rejection =
  | exists  // A kit already has that name.
  | full    // The server or the kit has reached one of its limits.
