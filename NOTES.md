# Notes

## Rules that must always hold
1. Every key belongs to exactly one file, wherever a kill or a power cut lands.
2. No confirmed edit is lost, even if it was made during a copy.
3. Splitting and joining never change what's in stock.
4. A split or a join finishes however fast the edits come, and its final step is short.
5. A split gives disk space back, and a stopped split or join doesn't keep any for good.
6. Nobody takes more than is in stock, and a refused edit changes nothing.
7. A damaged file is reported, and never read as stock.
8. A store changes and removes only its own files, and only if they match its catalog. That holds for an
   editor whose folder has been moved or replaced, and for a copy that nobody has adopted.
   [Known limits](README.md#known-limits) has the cases that can't be told apart, such as a file with no items.
9. No reader, and no split or join that lacks room, ever stops, loses or repeats a sale. Nor does an
   automatic one stop the sale of a sound item, whatever it meets.
10. A report or a backup shows the stock of one moment, with every edit confirmed before it began.
11. A reader doesn't give way to a split or a join. A job that lacks the room which a reader keeps is
    refused, and can be asked for again. Room that only ended readers kept stops no job.
12. What a transfer takes from one item is just what it gives to the other. No crash, report or backup
    shows one half without the other.

## Other rules that a user would notice
- A new file may go to another disk, but not to another server. One process drives all the files.
- A stock record is a key and a whole quantity that's never negative.
- Only edits count as traffic, so that reading never writes. A transfer that's made counts once for
  each of its two items.
- A key is one printable word of at most 255 bytes, so that it fits in a page. Keys are compared
  byte by byte, so case and accents matter.
- `receive` adds an unknown item. `sell` and `remove` refuse one. An item with 0 stays listed.
- A transfer is refused for the first of these: a malformed line, the same key twice, a sale that would
  be refused, or a quantity at TO that would be too large. It adds an unknown TO even if N is 0.
- `run` skips blank lines and those that begin with #. It refuses a last line that has no line
  break, since that may have been cut short.
- Only edits to the file that's being copied are slowed, on either side of a split's cut. A transfer
  waits as a whole if either of its items is in that file.
- Lines take effect in order, so a slowed edit holds up those behind it. After a crash, edits that
  weren't confirmed may have been kept, but only along with all the earlier ones.
- One split or join runs at a time. One that's stopped before its switch is dropped, and the next
  `run`, `split` or `join` removes what it copied. That command also finishes any shrinking.
- A job that lacks room only after its switch is done, and its reply is `ok`. The run says on
  standard error that it couldn't shrink the file, and tries again with the next job or command.
- The ten minutes' pause is for the one automatic job that failed, and lasts only for that run. Other
  jobs go on, and so does that one if it's asked for. It's retried when no other job is waiting.
- If shrinking meets a damaged page, the file isn't packed, and later commands don't try again. If the
  file is missing, they do. Either way, the command reports it, and fails only if the job that left the
  shrinking to do was asked for. After an automatic job, it doesn't change the exit code. Shrinking that an
  earlier version left counts as asked for.
- For an automatic job, a file of pages that can't be opened, read or written counts as missing. A catalog
  that can't be saved, other than for lack of room, still ends the run.
- If a leftover file's disk isn't mounted, the first such command that finds the file removes it. One
  that an earlier version named, with no tag, is only looked for once.
- The upper side of a split moves. Without `--to`, its file goes beside the old one. Either way,
  it gets the old one's permissions.
- In picking a key, size counts twice as much as traffic. Traffic is a count of edits that halves
  every ten minutes. It's kept with the pages, so an emptied file has none.
- Neighbors are joined automatically if they're in one folder, and together have at most half of
  `--max-size` and at most `--quiet-traffic`. That includes files that were split by hand.
- Sizes count the pages in use. A file reuses its free pages, but only a split or a join packs it,
  or an edit or a job that finds the disk full after a reader has kept room in that file.
- A job that finds the disk full begins its copy again after that packing, with no second `started`, and
  its reply counts only the last copy. It's refused if the files are then no smaller than at its last new
  beginning, so that readers which come and go can't keep it from ending. A file isn't packed below the
  last page that a running reader needs.
- The file `spare` holds 256 KB, so that `split --to` works when the store's own disk is full. Each
  other folder with a file of the store's has such a spare too, which a split to it makes before it
  copies. A folder that an earlier version used gets one at the next editing command, if it has room.
  Edits never use a spare, except to borrow it for a catalog while a reader is starting.
- If an edit lacks room after a job's switch, the shrinking is finished at once and the edit is tried
  again. A finished job isn't undone.
- `init` refuses a folder that has a `catalog`, a `spare` or a `0001.pages` that isn't empty.
- A store also learns its place at `init`. For a copied or moved store, a link counts even if it can't
  be followed, and so does one at a single file, the catalog or a spare. One that no file is behind doesn't.
- `init`, `run`, `split`, `join` and `adopt` are the editors, and wait for each other. One whose folder
  is moved while it waits stops too, and so does one whose folder is inside another that's moved.
- If an edit lacks room, the readers that keep some in its file give way one at a time, beginning
  with the one that keeps the most. If the disk is still full, so does every other reader that keeps
  any room, on whatever disk. Only then does a job give way, or begin again.
- A reader that has given way goes on until it needs a page that's gone. While it's stalled, it may
  come to keep room again, though never more than one tree in each file, and then gives way again.
- If a page is damaged that only a reader still uses, the store is sound, so that reader says that it
  gave way.
- A joined file stays in its folder while a reader needs it, and its number isn't used again until
  it has gone.
- A backup keeps the traffic too. It has no spare until it's first edited.
- What a killed backup leaves has no catalog, and has to be removed before that folder is used again.
- Copy or restore a store's files together, including those behind links. A file whose pages
  don't match the catalog is reported as damaged. A leftover file that holds another file's stock is
  reported on standard error, and isn't removed.
- An older catalog that's restored by itself isn't detected if its pages are still whole. The store
  reads as it was then, and an editor discards the newer pages.
- The second operand counts as a place that the program may use, since it's `backup`'s folder. So if the
  key given to `get` or `join` names a folder above the store, links on the way to it aren't followed.
- Only 128 files stay open. With more, scattered edits are about six times slower.
- A run ends if it can't write its replies, even to a file on a disk that a job has filled.
