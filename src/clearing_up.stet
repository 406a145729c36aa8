// Clearing up after a couple has ended or a partner has left.
//
// Deleting has to work on a full server, where a change may use only about 1% of the memory limit.
// So each change does one batch of pictures, and a job comes back for the next.
import server/http
import server/jobs
import server/saved_state { Tx }
import server/store
import ./state { State, database }

const batch_size = 50

// What still has to be cleared up, and when its next batch is due.
pub type Backlog<K: store.SavedKey> = store.Table<K, Moment, store.InMemory, BacklogIndexes<K>>

pub data BacklogIndexes<K: store.SavedKey> { next_batch: store.Due }

pub BacklogIndexes<K> is store.Indexes<K, Moment> {
  fn add_keys(edit self, _key: K, due: Moment) { @next_batch.add(due) }
}

fn finish_batch<K: store.SavedKey>(edit backlog: Backlog<K>, key: K, is_last: Bool, now: Moment) {
  // `jobs.when_due` saves nothing if a step leaves its row's time as it was, and a batch can run in
  // the very millisecond that it's due. So the next is due a millisecond later.
  if is_last { backlog.remove(key) } else { backlog.put(key, now + 1ms) }
}

// Deletes a batch of an ended couple's pictures.
pub fn clear_up_closed(edit state: State, edit tx: Tx, couple_id: Str) {
  tx.allow_when_full()
  is_last = state.album.remove_some(couple_id, limit: batch_size)
  finish_batch(edit state.closed, couple_id, is_last, tx.now)
}

// Withdraws a batch of a leaver's hearts and the surprises for them.
pub fn clear_up_departed(edit state: State, edit tx: Tx, key: (Text, Text)) {
  (couple_id, member_id) = key
  if state.couples.get(couple_id)?.people.has(member_id) == true {
    panic("nobody rejoins until this is done")
  }

  tx.allow_when_full()
  is_last = state.album.withdraw_partner(couple_id, member_id, limit: batch_size)
  finish_batch(edit state.departed, key, is_last, tx.now)
}

pub fn add_jobs(edit router: http.Router<Text>) {
  router.background(() => {
    jobs.when_due(database, state => state.closed.times(it => it.next_batch), clear_up_closed)
  })

  router.background(() => {
    jobs.when_due(database, state => state.departed.times(it => it.next_batch), clear_up_departed)
  })
}
