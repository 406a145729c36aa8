// Proves that a waiting surprise makes no difference to what the album tells someone who can't see
// it. So it isn't given away, and no photo of theirs depends on it. The album's table is private,
// so these are all the questions that a route can ask of it, apart from the quota of bytes, which
// is only tested. Nothing calls this code.
import ./access { Viewer }
import ./album { Album }
import ./picture { Picture }

// Add a field for each new question.
data Answers {
  found: Picture?,
  is_listed: Bool,
  has_room: Bool,
  has_room_for_surprise: Bool,
  is_repeat: Bool,
  oldest_copy: (Text, Picture)?,
}

fn answers(album: Album, viewer: Viewer, id: Text, sha256: Text) -> Answers {
  Answers {
    found: album.find(viewer, id),
    is_listed: album.list(viewer).any(entry => entry.0 == id),
    has_room: album.has_room(viewer),
    has_room_for_surprise: album.has_room_for_surprise(viewer),
    is_repeat: album.is_repeat(viewer, sha256),
    oldest_copy: album.oldest_copy(viewer, sha256),
  }
}

// The answers are the same once the sender has deleted the surprise. The viewer may be any other
// person or frame, and may ask about any id or file, including the surprise's.
// `fails nothing` rules out a refusal that gives it away.
pub fn invisible_surprise_changes_no_answer(
  edit album: Album,
  viewer: Viewer,
  asked_id: Text,
  asked_sha256: Text,
  sender: Viewer,
  id: Text,
) -> ProofOnly<Bool> fails nothing {
  claim result

  // Once it's revealed, it's still invisible to all but its sender and its recipient.
  spec is_invisible = album.stored(sender.couple_id, id) is some(picture)
    and picture.sender_id != viewer.member_id
    and picture.surprise is some(surprise)
    and (surprise.recipient_id != viewer.member_id or viewer.now < surprise.reveal_at)

  with_surprise = answers(album, viewer, asked_id, asked_sha256)
  album.remove(sender, id)
  without = answers(album, viewer, asked_id, asked_sha256)
  prove if is_invisible {
    every other: Text {
      identical(album.meant_for(viewer, other), (old album).meant_for(viewer, other))
    }
  }

  prove if is_invisible { with_surprise.is_repeat == without.is_repeat }
  prove if is_invisible { with_surprise.oldest_copy?.0 == without.oldest_copy?.0 }
  prove if is_invisible { identical(with_surprise.oldest_copy, without.oldest_copy) }
  proof_only(not is_invisible or identical(with_surprise, without))
}
