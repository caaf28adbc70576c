// The archive's records.

import server/saved_state { Tx }
import server/store
import ./history
import ./state { State }

pub type RecordId = Text
pub type Title = Text where not it.is_blank() and it.size <= 500, "must have 1 to 500 bytes"

pub data Record { title: Title }

pub type Records = store.Table<RecordId, Record>

pub fn add(edit state: State, edit tx: Tx, title: Title) -> RecordId {
  id = tx.new_id()
  state.records.insert(id, Record { title })
  history.add(edit state, tx, :record_added(history.RecordAdded { record: id, title }))
  id
}
