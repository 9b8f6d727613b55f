# Notes

## Open questions about the spec
- **Does the new file go to another server?** The spec names no network, so it may go to another
  disk, which is mounted or linked as a folder of the store. One process drives all the files.
- **What is a stock record?** Here it's a key and a whole quantity that's never negative.
- **Do reads count as traffic?** Here only edits do, so that reading never writes.

## Rules that must always hold
1. Every key belongs to exactly one file, wherever a kill or a power cut lands.
2. No confirmed edit is lost, even if it was made during a copy.
3. Splitting and joining never change what's in stock.
4. A split or a join finishes however fast the edits come, and its final step is short.
5. A split gives disk space back, and a stopped one leaves no file behind for good.
6. Nobody takes more than is in stock, and a refused edit changes nothing.
7. A damaged file is reported, and never read as stock.
