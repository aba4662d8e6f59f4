// Holds what's typed, and only gives it to the foreground.
//
// The bytes are kept here so that the test and the transfer are one step. A reader that slept in
// the foreground and woke in the background can't be given input on the strength of an old test.

part of jobcontrol

// How a read ended. After :empty, repeat it when there's more input, or the session loses the
// terminal. If the caller is stopped, put that off, and repeat it when the caller resumes, whether
// or not anything came meanwhile. After :signaled, the caller's group was sent :background_read, so
// repeat it when the caller next runs.
pub type Reading = received(Size) | empty | signaled

// Queues input for whichever group has the foreground when it's read. Returns how many of the bytes
// fit, and the rest aren't kept.
pub fn JobControl.type_in(edit self, id: TerminalId, bytes: [u8]) -> Size fails Refusal {
  claim @keeps_other_terminals(old self, id)
  claim fails == ((old self).owner(id) == no_session)
  claim if succeeds {
    result == min(bytes.size, (old self).input_capacity(id) - (old self).unread(id).size)
      and @unread(id) == (old self).unread(id) + bytes[..result]
  }

  @tables.check_terminal(id)

  // Keeping it would hand it to whoever logs in next.
  if @tables.owner(id) == no_session { fail :no_session }
  @tables.terminals[u32(id)].input.push(bytes)
}

// Moves input to the start of the buffer, if the caller is in the foreground. Otherwise it signals
// the caller's group, or refuses if the signal couldn't stop the caller or reach its handler.
pub fn JobControl.read(
  edit self,
  caller: Pid,
  id: TerminalId,
  edit buffer: [u8],
  notify: fn(Notice),
) -> Reading fails Refusal {
  spec is_foreground = (old self).is_foreground_reader(caller, id)
  spec waiting = (old self).unread(id)

  claim @keeps_other_terminals(old self, id)

  // Nobody outside the foreground gets any input, or can use it up.
  claim if not is_foreground {
    (fails or result == :signaled) and buffer == old buffer and @unread(id) == waiting
  }

  // A reader in the background of its own terminal is stopped, and no other job is disturbed.
  claim if not is_foreground
      and (old self).stored_session(caller) == (old self).owner(id)
      and (old self).stops_for_reading(caller) {
    succeeds and @state(caller) == :stopped
  }

  claim @has_signaled_only(
    old self,
    if is_foreground { no_group } else { @stored_group(caller) },
    :background_read,
  )

  // Nothing is read that wasn't typed.
  claim if waiting.is_empty() { buffer == old buffer and @unread(id).is_empty() }

  claim if is_foreground and waiting.is_empty() {
    succeeds and if buffer.is_empty() { result is :received(0) } else { result is :empty }
  }

  // The foreground gets the oldest input, and as much of it as fits. The rest of the buffer is left
  // alone, since the ring still holds bytes that were typed for earlier sessions.
  claim if is_foreground and waiting.size > 0 {
    succeeds
      and result is :received(size)
      and size == min(buffer.size, waiting.size)
      and buffer[..size] + @unread(id) == waiting
      and buffer[size..] == (old buffer)[size..]
  }

  @tables.check_user(caller, id)
  if not @tables.has_foreground(caller, id) {
    action = @tables.read_process(caller).actions.background_read
    if action.is_ignored_or_blocked() { fail :in_background }
    @tables.signal_background(caller, :background_read, notify)
    return :signaled
  }

  @tables.take_input(id, edit buffer)
}

// Throws away all of a terminal's unread input, as tcflush does, if the caller may change the
// terminal's settings. A shell can use it to drop what was typed for a job that has ended.
pub fn JobControl.discard_input(
  edit self,
  caller: Pid,
  id: TerminalId,
  notify: fn(Notice),
) -> Access fails Refusal {
  spec before = old self
  spec is_allowed = before.may_change_settings(caller, id)

  claim (succeeds and result == :granted) == is_allowed
  claim @keeps_other_terminals(before, id)

  // Nothing is left for anyone to read, and nothing but the input changes.
  claim if is_allowed { @unread(id).is_empty() and @has_changed_only_input(before) }

  // A discard that isn't granted loses none.
  claim if not is_allowed { @unread(id) == before.unread(id) }

  access = @request_change(caller, id, notify)
  if access == :granted { @tables.clear_input(id) }
  access
}

fn Tables.take_input(edit self, id: TerminalId, edit buffer: [u8]) -> Reading {
  proved require u32(id) < @terminals.size

  edit input = @terminals[u32(id)].input
  if input.size == 0 and not buffer.is_empty() { :empty } else { :received(input.pop(edit buffer)) }
}

// Empties a terminal's input. Any test of who may do that is the caller's job.
fn Tables.clear_input(edit self, id: TerminalId) {
  proved require u32(id) < @terminals.size

  @terminals[u32(id)].input.clear()
}
