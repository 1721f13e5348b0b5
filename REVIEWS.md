# Reviews

## 2027-01-06, at eb7af21
**No bug found.**

### What was tried
All of it ran on the built program, with real sockets and files.
- **The rules.** 36,000 random commands from three tablets agreed with a model written for this review. They covered trenches, ties, `or-fewer`, repeats and the last numbers, with `trench`, `start-at`, kills and clean stops in between.
- **Odd input.** Leading zeros, signs, huge counts, bytes that aren't UTF-8, the longest keys and lines, 500 commands sent before a half-close, names that look like options, and 23 forms of TABLETS.
- **Size and races.** 40 tablets at once filled their quotas through 11 kills. All 400,000 leases were kept, none overlapped, and the ledger then opened in 0.4 s. Leases with 500 returned ranges worked too.
- **The files.** The ledger was moved, removed, replaced, overwritten and cut short while it was served, and reached through a link. After a stop or a kill, each file was removed, and the two that hold leases were emptied, garbled, zeroed in part or swapped for older ones. Leases were lost only where README.md warns of it.
- **Running short.** A file that couldn't grow, 128 file descriptors, strangers who say nothing, and a ledger that filled the server's memory.

### For the owner to decide
Each of these was seen. None counts as a bug, since it's documented or could fairly be wanted.
1. **Should TABLETS refuse a name that's given twice?** With `north:TOKEN1,north:TOKEN2`, the server starts without a warning. Both tablets' `REQUEST mon-1 50` got `OK mon-1 1-50 offered none`, and the second could return the first's numbers. That suits changing a token, but if it's a slip in copying a line, two tablets write the same numbers on bags.
2. **Should `start-at` be able to give up the last number?** It takes at most 999,999,999, so after a restore there may be no number high enough. A tablet leased all of `TOP 999999990-999999999`. After restoring an earlier copy, `start-at 999999999` printed that TOP had 1 left, and another tablet then got 999,999,999 again. A lease from any range near the top also makes a restore skip nearly all of the main sequence.
3. **Should a huge skip or range need confirming?** Neither can be undone. On a new ledger, `start-at 999999999` or `trench T1 100-999999999` succeeded at once, and the next trench's range was refused.
4. **Should the ledger remember ranges through a restore?** If step 1 of "After a restore" is missed, nothing warns of it. With `T2 2000-2099` forgotten and `start-at 1990`, the main sequence offered 1990-2039.
5. **Should `serve` stop if the ledger doesn't fit in memory?** With 342,000 leases and `STET_MEMORY=24M`, it said that it was listening, logged that memory was short, and hadn't answered HELLO after 30 s. With 32M it answered. A dig is unlikely to meet this.
6. **The open question in NOTES.md.** A short lease behaves as it says there. Keep it: otherwise a tablet that lost the reply would have its repeat refused.

The owner has already accepted these two, and they're still as README.md says:
- **A ledger that loses its end after a kill, or is an older copy, offers numbers again.** With its file cut in half, a ledger of 300 leases opened with 141 and offered 1411-1420 a second time.
- **One tablet can take every connection.** Another then got `ERR try_again`. Silent strangers didn't keep it out.
