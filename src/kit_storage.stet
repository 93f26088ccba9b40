// How a kit is saved: the files and the room that it needs, and the layouts of earlier builds.
part of kit

import server/store

pub fn Kit.uploads(self) -> Set<pieces.UploadId> {
  @read_pieces(list => Set.of(list.map(piece => piece.extent.upload)))
}

// ## Room for a postponement

// The most bytes that the store takes for a time and for a piece. A test in kit.tests measures real
// rows, so it fails if a new saved field needs more room than these allow.
const max_saved_time_size = 12
const max_saved_piece_size = 128

// How many more bytes this kit could take once it's postponed than once it's released.
pub fn Kit.room_to_postpone(self) -> Int {
  // Each of these may get a time in the draft, and another in the edition.
  unpublished_count = @documents.count(document => document.name.status is not :published)
    + @read_pieces(list => list.count(piece => piece.status is not :published(_)))
  time_count = 2 * unpublished_count

  // A marking may cut a piece at each end of its span.
  new_piece_count = 2
  time_count * max_saved_time_size + new_piece_count * max_saved_piece_size
}

// ## Versions

pub Kit is store.Row {
  version = 3

  fn upgrade(take old: KitV2) -> Kit {
    Kit {
      version: old.version,
      revision: old.revision,
      published_size: old.published_size,
      documents: [Document.plain(old.pieces)],
      digest: old.digest,
      latest_marking: old.latest_marking,
    }
  }
}

type KitV2 {
  version: Int = 0,
  revision: Int = 0,
  published_size: Size = 0,
  pieces: List<Piece> = [],
  digest: Digest? = none,
  latest_marking: Moment? = none,
}
  claim pieces.has_postponed_deleted(@pieces, @latest_marking)

pub KitV2 is store.Row {
  version = 2

  // Version 1 doesn't say when a marking was made. In a draft with edits, any of them may be new.
  fn upgrade(take old: KitV1) -> KitV2 {
    is_edited = old.pieces.any(piece => piece.is_deleted or piece.status is :unapproved)
    latest_marking = if is_edited {
      old.pieces.filter_map(piece => piece.latest_time()).max()
    } else {
      none
    }

    KitV2 {
      version: old.version,
      revision: old.revision,
      published_size: old.published_size,
      pieces: pieces.postpone_deleted(old.pieces, latest_marking),
      digest: old.digest,
      latest_marking,
    }
  }
}

type KitV1 {
  version: Int = 0,
  revision: Int = 0,
  published_size: Size = 0,
  pieces: List<Piece> = [],
  digest: Digest? = none,
}

pub KitV1 is store.Row
