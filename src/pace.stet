// Slows edits down when they would keep a copy from finishing.
//
// Edits may undo one page for every two that are copied. Once they've undone more, they wait.

pub type Pace {
  pub readonly first_backlog: Size,
  pub readonly backlog: Size,  // the pages that still need copying
  pub readonly copied: Size = 0,
  pub readonly worst_setback: Size = 0,  // the most that one edit has added to the backlog
}
  claim @copied + 2 * @backlog <= 2 * (@first_backlog + @worst_setback)

pub fn Pace.new(backlog: Size) -> Pace { Pace { first_backlog: backlog, backlog } }

pub fn Pace.admits_edit(self) -> Bool {
  // Edits wait only if they've undone more than half of the copying.
  claim result == (2 * (@backlog + @copied - @first_backlog) <= @copied)

  // Edits are never held back by a copy that's ahead of them.
  claim if @backlog + @copied <= @first_backlog { result }

  @copied + 2 * @backlog <= 2 * @first_backlog
}

pub fn Pace.record_edit(edit self, backlog: Size) {
  require @admits_edit()
  claim @backlog == backlog and @copied == old @copied and @first_backlog == old @first_backlog
  claim @worst_setback == max(old @worst_setback, backlog - old @backlog)

  @worst_setback = max(@worst_setback, backlog - @backlog)
  @backlog = backlog
}

pub fn Pace.record_copies(edit self, count: Size) {
  require count <= @backlog
  claim @backlog == old @backlog - count and @copied == old @copied + count
  claim @first_backlog == old @first_backlog and @worst_setback == old @worst_setback

  @backlog -= count
  @copied += count
}

// Whatever the edits do, a copy takes at most twice the pages that it began with and that one edit
// can add.
pub proof fn copying_is_bounded(pace: Pace) {
  claim pace.copied <= 2 * (pace.first_backlog + pace.worst_setback)
}
