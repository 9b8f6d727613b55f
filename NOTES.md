# Notes

## Rules that must always hold
1. Every key belongs to exactly one file, wherever a kill or a power cut lands.
2. No confirmed edit is lost, even if it was made during a copy.
3. Splitting and joining never change what's in stock.
4. A split or a join finishes however fast the edits come, and its final step is short.
5. A split gives disk space back, and a stopped split or join doesn't keep any for good.
6. Nobody takes more than is in stock, and a refused edit changes nothing.
7. A damaged file is reported, and never read as stock.
8. A store changes and removes only its own files, and only if they match its catalog. That holds for an
   editor whose folder has been moved or replaced, and for a copy that nobody has adopted.
   [Known limits](README.md#known-limits) has the cases that can't be told apart, such as a file with no items.
9. No reader, and no split or join that lacks room, ever stops, loses or repeats a sale. Nor does an
   automatic one stop the sale of a sound item.
10. A report or a backup shows the stock of one moment, with every edit confirmed before it began.
11. A reader doesn't give way to a split or a join. A job that lacks the room which a reader keeps is
    refused, and can be asked for again. Room that only ended readers kept stops no job.
12. What a transfer takes from one item is just what it gives to the other. No crash, report or backup
    shows one half without the other.

## Other rules that a user would notice
### Requests
- A key is one printable word of at most 255 bytes. Keys are compared byte by byte, so case and accents
  matter. A quantity is a whole number that's never negative.
- `receive` adds an unknown item. `sell` and `remove` refuse one. An item with 0 stays listed.
- A transfer is refused for the first of these: a malformed line, the same key twice, a sale that would
  be refused, or a quantity at TO that would be too large. It adds an unknown TO even if N is 0. Its reply
  has both new quantities.
- `run` skips blank lines and those that begin with #. It refuses a last line that has no line
  break, since that may have been cut short.
- Lines take effect in order, so a slowed edit holds up those behind it. After a crash, edits that
  weren't confirmed may have been kept, but only along with all the earlier ones.
- `init` refuses a folder that has a `catalog`, a `spare` or a `0001.pages` that isn't empty.

### Jobs
- One job runs at a time. One that's stopped before its switch is dropped, and the next `run`, `split` or
  `join` removes what it copied. That command also finishes any shrinking.
- If a leftover file's disk isn't mounted, the first such command that finds the file removes it. One
  that an earlier version named, with no tag, is only looked for once.
- A split's new file gets the old one's permissions, and goes beside it unless there's a `--to`. It can't go
  to another server. In another folder its name has a random tag, so that stores can share a disk.
- Edits are slowed on both sides of a split's cut. A transfer waits as a whole if either item has to.
- In picking a key, size counts twice as much as traffic. Traffic is a count of edits that halves every ten
  minutes, and a transfer counts once for each item. It's kept with the pages, so an emptied file has none.
- Neighbors are joined automatically if they're in one folder, and together have at most half of
  `--max-size` and at most `--quiet-traffic`. That includes files that were split by hand.
- The ten minutes' pause is for the one automatic job that failed, and lasts only for that run. Other
  jobs go on, and so does that one if it's asked for. It's retried when no other job is waiting, and
  neither `wait` nor the end of the input waits for that.

### Room
- Sizes count the pages in use. A file reuses its free pages, but only a job packs it, or an edit or a job
  that finds the disk full after a reader has kept room in that file.
- If an edit lacks room, the readers that keep some in its file give way one at a time, beginning
  with the one that keeps the most. If the disk is still full, so does every other reader that keeps
  any room, on whatever disk. Only then does a job give way, or begin again. If the job has made its
  switch, its shrinking is finished at once instead.
- A job that lacks room before its switch gives back what it took at once, and the ranges stay as they
  were. A split that can't make its file is refused too.
- A job that finds the disk full packs the files that grew for ended readers, while edits wait. It then
  begins its copy again, with no second `started`, and its reply counts only the last copy. It's refused if
  the files are no smaller than at its last new beginning. A file isn't packed below the last page that a
  running reader needs.
- A job that lacks room only after its switch is done, and its reply is `ok`. The run says on
  standard error that it couldn't shrink the file, and tries again with the next job or command.
- The room that's set aside for splitting is the file `spare`. Each other folder with a file of the store's
  has a spare too, from before a split copies there until the last such file goes. A folder that lacks one
  gets it at the next editing command, if it has room. Edits never use a spare, except to borrow it for a
  catalog while a reader is starting.

### Damage
- For an automatic job, a file of pages that can't be opened, read or written counts as missing. A catalog
  that can't be saved, other than for lack of room, ends the run.
- If shrinking meets a damaged page, the file isn't packed, and later commands don't try again. If the
  file is missing, they do. Either way, the command reports it on standard error, and fails only if the job
  that left the shrinking to do was asked for. Shrinking that an earlier version left counts as asked for.
- A file is known by its root page, and one that doesn't match the catalog is reported as damaged. A leftover
  file that holds another file's stock is reported on standard error, and isn't removed.

### Readers and backups
- Readers and editors never wait for each other. Reading writes nothing to the store, so it needs no room
  and no right to write there.
- A reader may delay the shrinking or removal of a file. That resumes within seconds of its end in an open
  run, or else at the next `run`, `split` or `join`. A file's number isn't used again until it has gone.
- A reader that has given way goes on until it needs a page that's gone, and what it has printed is true of
  its moment. While it's stalled, it may come to keep one tree in each file again, and then gives way again.
- If a page is damaged that only a reader still uses, the store is sound, so that reader says that it
  gave way.
- A backup has all of its files in its own folder, and keeps the traffic. It has no spare until it's first
  edited. It prints `ok` once it would survive a power cut.
- A backup that fails removes what it wrote. One that's killed is either whole or has no catalog, and then
  it has to be removed before that folder is used again.

### Moved and copied stores
- `init`, `run`, `split`, `join` and `adopt` are the editors. One stops, and confirms nothing more, if its
  folder or one above it is moved, or another catalog is put there. That includes one whose folder is moved
  while it waits for another.
- A store remembers the full path at which it was made or last edited. Anywhere else, it needs `adopt` if any
  of its files, its catalog or a spare is reached through a link. That's so even if the link can't be
  followed, or leads into the store's own folder. A link that no file is behind doesn't count.
- A `cp -a` copy that shares files can be read, but may report damage once the original has been edited.
- The second operand counts as a path that the program may use, since it's `backup`'s folder. So if the
  key given to `get` or `join` names a folder above the store, links on the way to it aren't followed.
