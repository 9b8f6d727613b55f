// Dropping a job before its switch, and deciding whether a failure ends the whole run instead.
part of store

pub type DropReason = no_room(io.Error) | trouble(Text)

// What a failure is about. Most edits can do without one file of pages that's damaged, missing or
// failing, but they all need the catalog and the store's folder.
pub type Fault = one_file | whole_store

// Whether a failure in a job or in shrinking ends the run, or only that work. A plain lack of room
// is dealt with before this is asked, in room.stet.
pub table ends_run(fault: Fault, is_automatic: Bool) -> Bool {
  :one_file    | true  => false
  :one_file    | false => true
  :whole_store | _     => true
}

// A failure that may have several types can only be passed as `() => fail e`.
pub fn Store.fault_of(self, failure: fn() fails io.Error | Damaged | FolderMoved) -> Fault {
  failure() catch e {
    return match e {
      Damaged(_) => :one_file
      io.Error(cause) if @failed_file(cause) is not none => :one_file
      io.Error(_) | FolderMoved(_) => :whole_store
    }
  }

  panic("it's given a failure")
}

// Returns why the latest job was dropped, if that has happened since the last call.
pub fn Store.take_drop_reason(edit self) -> DropReason? { @drop_reason.take() }

// This writes nothing, so it's safe in the middle of an edit. The job's room comes back with the
// store's other work: a split's new file is removed, and a join's target is already due to shrink.
fn Store.drop_job(edit self, take reason: DropReason) -> Job {
  job = @job.take() else panic("a job is under way")
  if job.plan.kind is :split { @abandoned_files.add(job.plan.target) }
  @drop_reason = reason
  job
}

// Drops the job that met a failure, or passes that on if it ends the run. The job's target must
// have no uncommitted edits, since it's closed to forget the copies.
fn Store.drop_job_or_fail<E: Shown>(edit self, take failure: E, fault: Fault) fails E {
  if ends_run(fault, is_automatic: @job?.plan.is_automatic == true) { fail failure }

  dropped = @drop_job(:trouble("{failure}"))
  _ = @trees.swap_remove(dropped.plan.target)
}
