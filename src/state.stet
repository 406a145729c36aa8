// The stored data, and the rules that every change has to follow.
import system
import server/api_keys
import server/attachments
import server/saved_state { Tx }
import server/store
import ./album { Album }
import ./clearing_up { Backlog, clear_up_departed }
import ./couple { Couple }
import ./frame { FrameRow }

pub const max_couples_per_member = 50

pub data CoupleIndexes { member: store.Index<Text>, invitee: store.Index<Text> }

pub CoupleIndexes is store.Indexes<Text, Couple> {
  fn add_keys(edit self, _id: Text, couple: Couple) {
    for member_id, _ in couple.people { @member.add(member_id) }
    for member_id, _ in couple.invitations { @invitee.add(member_id) }
  }
}

pub data FrameIndexes { caller: store.Index<Text> }

pub FrameIndexes is store.Indexes<(Text, Text), FrameRow> {
  fn add_keys(edit self, _key: (Text, Text), row: FrameRow) {
    @caller.add_unique(row.frame.caller_id)
  }
}

// Frames are keyed by their couple's id and their partner's. So is `departed`, which has the
// partners who have left, until their hearts and the surprises for them are all gone. `closed` has
// the couples that have ended, until their pictures are all deleted.
pub type State {
  pub couples: store.Table<Text, Couple, store.InMemory, CoupleIndexes> = store.Table(),
  pub album: Album = Album(),
  pub frames: store.Table<(Text, Text), FrameRow, store.InMemory, FrameIndexes> = store.Table(),
  pub closed: Backlog<Text> = store.Table(),
  pub departed: Backlog<(Text, Text)> = store.Table(),
}

pub State is store.Tables

pub const database = saved_state.Database<State>.new()

// The album has its own quota of bytes, which a repeat doesn't count toward.
pub const store_options: saved_state.Options = saved_state.Options {
  files: attachments.Options { max_bytes_per_owner: system.no_limit },
}

// The "team" that server/api_keys keeps a frame's key under.
pub fn key_owner(couple_id: Str, member_id: Str) -> Text { "{couple_id}/{member_id}" }

pub fn State.remove_frame(edit self, edit tx: Tx, couple_id: Str, member_id: Str) {
  tx.allow_when_full()
  @frames.remove((couple_id, member_id))
  api_keys.revoke_team_keys(edit tx, key_owner(couple_id, member_id))
}

// Takes someone out of a couple. When its last partner goes, so does the couple.
pub fn State.remove_person(edit self, edit tx: Tx, couple_id: Str, member_id: Str) {
  // A new table won't compile until it's listed here.
  State { couples: _, album: _, frames: _, closed: _, departed: _ } = self
  tx.allow_when_full()
  var couple = @couples.get(couple_id) else panic("the caller has found this couple")
  couple.remove(member_id)
  @remove_frame(edit tx, couple_id, member_id)
  if couple.partner_count() > 0 {
    @couples.put(couple_id, couple)
    @album.withdraw_hidden_surprises(couple_id, member_id, tx.now)
    clear_up_departed(edit self, edit tx, (couple_id, member_id))
  } else {
    @couples.remove(couple_id)
    @closed.insert(couple_id, tx.now)
  }
}

// Takes a deleted account out of one couple, and returns false once it's in none. The library calls
// this as that member.
pub fn State.leave_next_couple(edit self, edit tx: Tx, member_id: Str) -> Bool {
  couple_ids = @couples.all_with_key(it => it.member, member_id).limit(1).keys()
    + @couples.all_with_key(it => it.invitee, member_id).limit(1).keys()
  @remove_person(edit tx, couple_ids.first() else return false, member_id)
  true
}

pub State is saved_state.Stored {
  keeps_members = true
  keeps_files = true

  fn rules(before: State, after: State, edit tx: Tx) {
    // A new table won't compile until it's listed here.
    State { couples, album, frames, closed: _, departed: _ } = after

    only_its_people = couples.all_old_rows(before.couples, couple => {
      couple.people.has(tx.user_id) or couple.invitations.has(tx.user_id)
    })

    tx.guard_rule("only its own people and invitees change a couple", only_its_people)

    one_or_two = couples.all_new_values(before.couples, it => it.partner_count(), n => 1 <= n <= 2)
    tx.guard_rule("a couple has one or two partners", one_or_two)

    calling_frame = before.frames.find(it => it.caller, tx.user_id).map(((key, _)) => key)
    only_own_album = album.changes_only_own_couples(
      before.album,
      is_own: couple_id => {
        calling_frame?.0 == couple_id
          or before.couples.get(couple_id)?.people.has(tx.user_id) == true
      },
      is_closed: couple_id => before.closed.has(couple_id),
      has_departed: (couple_id, partner_id) => before.departed.has((couple_id, partner_id)),
    )

    tx.guard_rule(
      "only a couple's own people and frames change its pictures, except to clear up",
      only_own_album,
    )

    no_copies = album.adds_no_copies(before.album)
    kept_no_copies =
      tx.keeps_rule("a file that's in a collection isn't added to it again", no_copies)
    proved require kept_no_copies

    only_recipient_opens = album.opens_only(before.album, (couple_id, surprise) => {
      calling_frame == (couple_id, surprise.recipient_id) and tx.now >= surprise.reveal_at
    })

    kept_only_recipient_opens = tx.keeps_rule(
      "only its recipient's frame opens a surprise, once it's revealed",
      only_recipient_opens,
    )
    proved require kept_only_recipient_opens

    same_terms = album.keeps_surprise_terms(before.album, tx.user_id, tx.now)
    kept_same_terms =
      tx.keeps_rule("a surprise keeps its recipient and time, and isn't hidden again", same_terms)
    proved require kept_same_terms

    only_own_hearts = album.has_new_hearts_only_from(before.album, calling_frame, tx.now)
    kept_only_own_hearts = tx.keeps_rule(
      "only a partner's frame gives their heart, to a picture that it can see",
      only_own_hearts,
    )
    proved require kept_only_own_hearts

    hearts_stay = album.keeps_hearts(before.album, (couple_id, partner_id) => {
      couples.get(couple_id)?.people.has(partner_id) != true
    })

    kept_hearts_stay = tx.keeps_rule("a heart stays as it is until its partner leaves", hearts_stay)
    proved require kept_hearts_stay

    only_own_frame = frames.all_changes(before.frames, ((_, member_id), old_row, _) => {
      tx.user_id == member_id or tx.user_id == old_row?.frame.caller_id
    })

    tx.guard_rule("only a frame and its partner change it", only_own_frame)

    tx.guard_rule(
      "a member is in at most 50 couples",
      couples.count_by(it => it.member, tx.user_id) <= max_couples_per_member,
      message: "You belong to too many couples.",
    )
  }
}
