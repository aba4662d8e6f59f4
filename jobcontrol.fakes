// Stands in for `==`, which the proofs' models rule out. The pattern has no `..`, so a new field
// has to be added here.
pub fn have_same_records(a: JobControl, b: JobControl) -> Bool {
  Tables {
    entries,
    first_free,
    last_free,
    terminals,
    changes,
    bookmarks,
    adopter,
    members: _,
    children: _,
    free_ids: _,
    living: _,
    adopted: _,
    sessions: _,
    stopped: _,
    notices: _,
    looked_after: _,
  } = b.tables

  a.tables.entries == entries
    and a.tables.terminals == terminals
    and a.tables.changes.slots == changes.slots
    and a.tables.changes.queues == changes.queues
    and a.tables.bookmarks == bookmarks
    and a.tables.adopter == adopter
    and (a.tables.first_free, a.tables.last_free) == (first_free, last_free)
}
