// Finds records by id, and keeps the queue of free ids.

part of jobcontrol

const no_process = Pid(0)
const no_group = GroupId(0)
const no_session = SessionId(0)

// The id of the group that this process leads, or would lead if it started one.
pub fn Pid.own_group(self) -> GroupId { GroupId(u32(self)) }

// The id of the session that this process leads, or would lead if it started one.
pub fn Pid.own_session(self) -> SessionId { SessionId(u32(self)) }

// A function that takes a closure is built again for each importer, so no claim can show that its
// own indexes and counts are in range. It reads copies through these, and leaves writes to helpers.
fn Tables.read_process(self, pid: Pid) -> Process {
  proved require @mirrors_models() and u32(pid) < @entries.size
  claim result == @entries[u32(pid)].process and @process_mirrors_models(u32(pid), result)

  @entries[u32(pid)].process
}

fn Tables.read_group(self, id: GroupId) -> Group {
  proved require @mirrors_models() and u32(id) < @entries.size
  claim result == @entries[u32(id)].group and @group_mirrors_models(u32(id), result)

  @entries[u32(id)].group
}

// Takes the id that has been free the longest, so that a stale id rarely names a new process.
fn Tables.take_id(edit self) -> Pid fails Refusal {
  proved require @mirrors_models()
  claim @mirrors_models()
  claim fails == every id: u32 { not (old self).is_free(id) }
  claim if succeeds {
    (old self).is_free(u32(result)) and @free_ids == (old @free_ids).without(u32(result))
  } else {
    identical(self, old self)
  }

  pid = @first_free
  if pid == no_process { fail :out_of_ids }

  @first_free = @entries[u32(pid)].process.next_sibling
  @free_ids = proof_only(@free_ids.without(u32(pid)))
  pid
}

// Frees a number once no process, group or session has it. Freeing it any sooner would make a new
// process the leader of an old group or session.
fn Tables.release_if_unused(edit self, number: u32) {
  proved require @mirrors_models() and @is_id(number) and not @is_free(number)
  proved require @group_of(number) != 0 or @parent_of(number) == 0
  claim @mirrors_models()
  claim every id: u32 {
    @is_free(id) == if id == number { @is_unused(id) } else { (old self).is_free(id) }
  }

  entry = @entries[number]
  if entry.process.exists() or entry.group.exists() or entry.session.exists() { return }

  pid = Pid(number)
  @entries[u32(pid)].process.next_sibling = no_process
  if @first_free == no_process {
    @first_free = pid
    @free_ids = proof_only(@free_ids.with_first(free_queue, number))
  } else {
    @entries[u32(@last_free)].process.next_sibling = pid
    @free_ids = proof_only(@free_ids.with_last(free_queue, u32(@last_free), number))
  }

  @last_free = pid
}
