// What a picture is, and who may see it.
import json { Json }
import time
import server/attachments
import ./access { Viewer }
import ./surprise { Surprise }

pub type Caption = Text where it.char_count() <= 200, "must be at most 200 characters"

// What people may say about a picture, and change later.
pub data Details { caption: Caption = "", anniversary: time.Date? = none }
pub Details is Json

pub fn Details.completed_by(self, offered: Details) -> Details {
  takes_caption = @caption.is_blank() and not offered.caption.is_blank()
  Details {
    caption: if takes_caption { offered.caption } else { @caption },
    anniversary: @anniversary else offered.anniversary,
  }
}

// A picture is in the couple's collection unless it's a surprise that hasn't been tapped.
pub data Picture {
  file: attachments.File,
  media_type: Text,
  sender_id: Text,
  added_at: Moment,
  details: Details,
  surprise: Surprise? = none,
  hearts: Map<Text, Moment> = Map(),  // when each was given, by partner id
}

// A person who can see a picture may also edit or delete it.
pub fn Picture.is_visible_to(self, viewer: Viewer) -> Bool {
  is_sender = viewer.standing != :frame and viewer.member_id == @sender_id
  surprise = @surprise else return is_sender or viewer.standing != :relative
  if viewer.member_id == surprise.recipient_id {
    viewer.standing != :relative and surprise.is_revealed(viewer.now)
  } else {
    is_sender
  }
}

// Who is entitled to a picture, as README.md has it.
pub spec fn Picture.is_meant_for(self, viewer: Viewer) -> Bool {
  match (@surprise, viewer.standing) {
    (none, :partner | :frame) => true
    (none, :relative) => viewer.member_id == @sender_id
    (some(surprise), :partner | :frame) if viewer.member_id == surprise.recipient_id =>
      viewer.now >= surprise.reveal_at
    (some(surprise), :partner | :relative) =>
      viewer.member_id == @sender_id and viewer.member_id != surprise.recipient_id
    (some(_), :frame) => false
  }
}

// The harm that must never be done, whatever the rule above says.
pub spec fn Picture.must_be_kept_from(self, viewer: Viewer) -> Bool {
  @would_spoil_surprise(viewer)
    or (viewer.standing == :relative and @sender_id != viewer.member_id)
    or (viewer.standing == :frame and @surprise is some(it) and it.recipient_id != viewer.member_id)
}

spec fn Picture.would_spoil_surprise(self, viewer: Viewer) -> Bool {
  @surprise is some(surprise)
    and surprise.recipient_id == viewer.member_id
    and viewer.now < surprise.reveal_at
}
