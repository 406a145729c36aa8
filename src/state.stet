// The stored data, and the rules that every change has to follow.
import server/saved_state { Tx }
import server/store
import ./couple { Couple }

pub const max_couples_per_member = 50

pub data CoupleIndexes { member: store.Index<Text> }

pub CoupleIndexes is store.Indexes<Text, Couple> {
  fn add_keys(edit self, _id: Text, couple: Couple) {
    for member_id, _ in couple.people { @member.add(member_id) }
  }
}

pub type State {
  pub couples: store.Table<Text, Couple, store.InMemory, CoupleIndexes> = store.Table(),
}

pub State is store.Tables

pub const database = saved_state.Database<State>.new()

// Deletes a removed member's rows. The library calls it as that member.
pub fn State.remove_member(edit self, edit tx: Tx, _member_id: Str) {
  State { couples: _ } = self  // A new table won't compile until it's listed here.
  for id in @couples.all_with_key(it => it.member, tx.user_id).keys() { @couples.remove(id) }
}

pub State is saved_state.Stored {
  keeps_members = true

  fn rules(before: State, after: State, edit tx: Tx) {
    State { couples } = after  // A new table won't compile until it's listed here.

    only_its_people = couples.all_old_rows(before.couples, couple => couple.people.has(tx.user_id))
    tx.guard_rule("only its own people change a couple", only_its_people)

    tx.guard_rule(
      "a member is in at most 50 couples",
      couples.count_by(it => it.member, tx.user_id) <= max_couples_per_member,
      message: "You belong to too many couples.",
    )
  }
}
