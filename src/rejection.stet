// Why a request was rejected. The client gets "ERR" and the case's name.
pub type Rejection =
  | exists  // A kit already has that name, or the path clashes with one in the draft.
  | missing  // There's no such kit, file or approved edition, or the kit is of the other kind.
  | stale  // The kit has changed since the version or revision that the request names.
  | range  // The span isn't inside the draft, or a marking's is empty.
  | past  // The release time isn't in the future.
  | public  // The file's name, or some of the span, is already available to offices.
  | mismatch  // The checksum isn't that of the kit.
  | ahead  // The kit hasn't reached that address, so the office's bytes came from somewhere else.
  | withheld  // The edition still has holes or hidden files.
  | full  // The server or the kit has reached one of its limits.
