# Reviews

## 2027-01-08, at e7aba35

### What I tried
- 5,300 random runs of the built program against a model. They mixed edits, transfers, splits and joins
  with kills, file size limits, stalled readers and backups, on up to 1,100 files. No reply or report was
  wrong, no confirmed edit was lost, and no file was left behind.
- Ten million items, with 600,000 transfers beside a split and a join. Every `list` and backup that was
  taken meanwhile had the right total.
- Odd keys, quantities and line ends, keys that look like paths, closed standard streams, and a folder
  whose name isn't UTF-8. Backups into links and into the store.
- Files that are damaged, linked, swapped or replaced in use, a copy inside the original's other disk,
  and `run` piped into `run`.

Full disks were only simulated, and I didn't try power cuts.

### Bugs
The first three each begin in an empty folder with:

    stock init shop
    seq -f 'set sku-%06g 100' 2000 | stock run shop > /dev/null
    mkdir big; export STOCK_DISKS="$PWD/big"

**1. A copy that nobody has adopted destroys the original's stock,** if the original's link leads to a
folder inside the copy. That can happen when a store is copied onto the larger disk that it already uses.

    mkdir -p big/shop/data; ln -s "$PWD/big/shop/data" shop/annex
    stock split shop --to annex
    cp -a shop big/
    stock join big/shop sku-000001
    stock check shop

- Right answer: `shop` keeps its 2,000 items, by rule 9 in NOTES.md. This isn't among the cases that
  README.md says can't be caught.
- What it did: the join said `ok` and removed the original's second file, which had 1,000 items. `check`
  says `"shop/annex/0002-….pages": no such file or folder`. In place of the join, three lines of
  `sell sku-002000 1` to `run big/shop --batch 1` leave that file damaged for the original. So do they
  when the link is to `big` itself, and the copy is made by `cp -a shop/. big/`.

**2. An editor cuts off a file that doesn't match the catalog, and only then reports it,** if the catalog
expects a single page there. A mix-up that could have been undone loses the stock for good.

    stock split shop --at sku-001990
    swap() { mv shop/0001.pages x; mv shop/0002.pages shop/0001.pages; mv x shop/0002.pages; }
    swap; echo 'get sku-001999' | stock run shop
    swap; stock check shop

- Right answer: the run reports damage, as NOTES.md says of a file that doesn't match, and leaves the file
  alone. No edit was asked for, so with the names put back, `check` finds 2,000 items.
- What it did: the run reported damage, but had cut the larger file from 53,248 bytes to 4,096. `check`
  says `"shop/0001.pages" is damaged: it's cut short`, and that file's 1,989 items are lost.

**3. A file that's reached through a link of its own can't be split.**

    mv shop/0001.pages big/; ln -s "$PWD/big/0001.pages" shop/
    stock split shop

- Right answer: it's split. NOTES.md allows for a link "at a single file", and sales, `check`, `join` and
  `backup` all work on one. It's also the first thing that people do with a file that has outgrown its disk.
- What it did: `refused: can't make the new file: shop/0001.pages: access is denied`, with exit code 1. It's
  the same with `--to`, under `run --max-size`, and if the link stays inside the store.

**4. A split that lacked the room which a reader kept is still refused after that reader has ended.** I saw
this by running `main` on the simulated disk of src/main.tests:

1. Call `add_stock(6000)`, which makes a file of 112 KB, and `leave_room(140 * 1024)`.
2. Open a reader, and sell one of every thirtieth item by `run s --batch 5`. `split s` is now rightly refused.
3. End the reader, make one more sale, and ask for `split s` again.

- Right answer: it's split. README.md says to "ask for it again once the reader has ended" (rule 13), and
  after the same sales with no reader, the split succeeds.
- What it did: `refused: no room to split …: the disk is full`, each time. The file stays at 220 KB, about
  half of it free pages that nobody needs, and the disk has 32 KB left.

### For the owner to decide
README.md or NOTES.md names or allows each of these, but they could hurt a shop. I saw each one.
- **Restoring a backup while a run is still open ruins both stores.** README.md says to end the run first. If
  that's forgotten, after its `mv` and `cp -a` the run goes on confirming sales and exits with 0. Then both
  the restored store and the one that was moved aside are damaged. Should the run notice, and stop?
- **An older catalog, restored by itself, can erase everything.** With one from just after `init`, `check`
  says `ok: 0 items`, and a run that only has a `get` cuts the file to 0 bytes.
- **With `--max-size`, one damaged page or missing disk stops every till.** The automatic split or join meets
  it and ends the run with 2, and so does the next run's, although the sales are for sound files or pages.
  Should that job be refused and put off, as it is for lack of room?
- **`run shop | awk … | run shop` can hang for good,** as it did in 3 of 20 tries. The second run takes the
  editor's turn and waits for input from the first. Other editors wait too.
- **Editing a `cp -al` copy, or an adopted `cp -a` one, harms the original** with no warning. Three sales
  damaged it in the first case, and a join removed one of its files in the second.
- **A backup on the store's own disk can stop sales.** It said `ok`, and the next run found the (simulated)
  disk full.
- **A packed file that has reached the file size limit can't be split,** though that would make it smaller.
- **Joining away a file that has a link of its own removes just the link.** Its pages stay on the other disk.

## 2027-01-08, a second review, at caa360f
The code hasn't changed since the review above, so its findings stand.

### What I tried
- 17,000 random runs of the built program against a model, under a tracer that stood in for two disks. It
  made them full, failed single calls, and cut the power, tearing the writes and dropping the names that
  weren't synced. No confirmed edit was lost, and no stalled reader's list was wrong. In the 9,000 that only
  lacked room, no reader or dropped job stopped a sale.
- README.md's way out of a full disk, 150 times, with kills, power cuts and readers. It always worked.
- Stores written by four earlier versions, signals, a terminal or a socket as input, a catalog or a spare
  that's a link, and a hundred million items in up to 256 files.
- Thousands of splits and joins of one store, and gaps in NOTES.md that the review above doesn't list.

No disk was really full or unmounted, and I ran everything as one user.

### Bugs
**5. Splitting and joining again makes a file grow and grow, though its stock stays the same.**

    stock init shop
    seq -f 'set sku-%06g 100' 20000 | stock run shop > /dev/null
    seq 1000 | awk '{printf "split at sku-%06d\njoin sku-000001\n", $1 * 7919 % 20000}' |
      stock run shop > /dev/null
    stock ranges shop

- Right answer: about the 388 KiB that it began with. No item has changed, and README.md and NOTES.md say
  that a split or a join packs the file that stays.
- What it did: the file is 9.6 MiB, or 25 times as large. It's 928 KiB after 100 rounds, 2.8 MiB after 365,
  and about 44 MiB after 3,000. Its backup is as large, and `--max-size 1M` then cuts it into 14 files.
  Loading its `list` into a new store gives 388 KiB again.
- It also happens when the engine picks the keys. After 365 rounds of ten new items, `stock split` and
  `stock join`, the file is 3.4 MiB. With the same items and no jobs, it's 544 KiB.

**6. With very many files, taking a reader's room back ends the run.** This one is minor. It needs a full
disk, and a hard limit on open files that's below the store's number of files.

1. Under `ulimit -n 1024`, load 110,000 items, and split at every hundredth, which makes 1,100 files.
2. Stall a `list`, sell one item from each file in each of two runs, and end the `list`.
3. Fill the disk, and give `run` one more sale.

- Right answer: the sale is made (rule 12), as it is on a disk of that size if there was no reader. NOTES.md
  says that only 128 files stay open.
- What it did: `stock: "shop/spare": too many files are open`, with exit code 2 and no sale. The next run
  made it.

### For the owner to decide
README.md or NOTES.md names or allows each of these, but they could hurt a shop. I saw each one.
- **"The first few edits that got no reply" can be 4,096.** Of 6,000 sales sent to `run shop > /dev/full`,
  that many were made. Someone who checks a few, as README.md says, and sends the rest again sells thousands
  twice. NOTES.md allows a job to cause this, by filling the disk that the replies go to.
- **Sales that would fit are stopped because their batch doesn't.** With 200,000 items and 2 MB free, or
  under `ulimit -f 6000`, a sale of every 200th item ends the run with none made. With `--batch 100`, all
  1,000 are made. README.md doesn't give that way out. Should the run try a smaller batch?
- **One damaged page hides all the stock after it.** With one byte changed, `list` printed 323 of 20,000
  items, and nothing from the sound second file. `backup` fails, and so do `set` and `remove` on that page.
  So the sales since the last backup can only be saved by a `get` of each key that one knows.
- **`split --to annex` doesn't notice that the disk isn't mounted,** even if the store's other file there is
  missing. With an empty folder in the disk's place, it said `ok`. Once the disk was back, the new file was
  missing, and `check` failed.
- **A missing disk stops sales on the other disks too, if a file there is still to be shrunk.** A `list`
  that outlasts a `split` is enough to leave one so. Every later `run` then ends at once with 2.
- **A backup doesn't keep the owner or the mode of the store's folder.** Root's backup of a user's 0700
  store is a 0755 folder of root's, with 0644 files. Those modes let anyone read the stock, and wouldn't let
  that user save a catalog after README.md's restore.
- **The spare can take the room that sales need.** A store with no spare yet, such as a restored backup,
  can't make one sale with 256 KB free.
