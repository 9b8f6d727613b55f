// Removing the files that own no range: a join's source, and the new file of a split that was
// stopped.
part of store

// Whether a dropped split has left a file for `resume_removals`. It doesn't count for `has_work`.
pub fn Store.has_abandoned_files(self) -> Bool { not @abandoned_files.is_empty() }

// The files whose removal this run has yet to get back to.
fn Store.files_to_remove(self) -> List<FileNumber> {
  @delayed_removals.keys() + @abandoned_files.keys()
}

pub fn Store.resume_removals(edit self) {
  if @has_abandoned_files() or @delayed_removals.any((_, pins) => @is_any_released(pins)) {
    @remove_unowned_files()
  }
}

fn Store.is_needed(self, file: FileNumber) -> Bool { @catalog.is_owner(file) or @is_in_job(file) }

fn Store.remove_unowned_files(edit self) {
  @abandoned_files.clear()
  for file in @catalog.files.keys() {
    if @is_needed(file) { continue }
    if @delayed_removals.get(file) is some(pins) and not @is_any_released(pins) { continue }
    @delayed_removals.swap_remove(file)

    // A broken disk that holds no stock mustn't stop the store. The next run tries again.
    is_gone = {
      @rule_out_mix_up(file)
      not @is_left_for_readers(file) and @remove_file(file)
    } catch e {
      if e is FolderMoved(_) { fail e }
      Log.line("couldn't remove a file that's no longer needed: {e}")
      false
    }

    if is_gone { @forget_file(file) }
  }
}

// Returns whether readers need a file that owns no range. If so, it's cut down to what they need.
fn Store.is_left_for_readers(edit self, file: FileNumber) -> Bool {
  pins = @earlier_pins(file)

  // A reader that has given way may have the file open, so just removing it would free nothing.
  has_readers = not pins.is_empty() or not @readers.pins(file).is_empty()
  if not has_readers or not @is_mounted(file) { return false }

  _ = Tree.open_to_edit(@open_pages(file), none, roots_of(pins))
  if not pins.is_empty() { @delayed_removals[file] = pins }
  not pins.is_empty()
}

// Returns false if the file may yet turn up, on a disk that isn't mounted now. It's only safe to go
// on looking for one with a tag, since any other name may become somebody else's.
fn Store.remove_file(self, file: FileNumber) -> Bool {
  @remove_unneeded_spare(file)  // Once the file is gone, nothing would show that its disk is here.

  path = @catalog.path(@folder, file)
  if @catalog.entry(file).tag is not none and not io.exists(path) { return false }

  @lock().remove(path)
  true
}

fn Store.forget_file(edit self, file: FileNumber) {
  @catalog.forget(file)
  @dismissed.retain(pin => pin.file != file)  // A new file may get this number.
  catch_lack_of_room(() => @save_catalog())
}
