# Reviews

## 2027-01-06, at eb7af21
**No bug found.**

### What was tried
All of it ran on the built program, with real sockets and files.
- **The rules.** 36,000 random commands from three tablets agreed with a model written for this review. They covered trenches, ties, `or-fewer`, repeats and the last numbers, with `trench`, `start-at`, kills and clean stops in between.
- **Odd input.** Leading zeros, signs, huge counts, bytes that aren't UTF-8, the longest keys and lines, 500 commands sent before a half-close, names that look like options, and 23 forms of TABLETS.
- **Size and races.** 40 tablets at once filled their quotas through 11 kills. All 400,000 leases were kept, none overlapped, and the ledger then opened in 0.4 s. Leases with 500 returned ranges worked too.
- **The files.** The ledger was moved, removed, replaced, overwritten and cut short while it was served, and reached through a link. After a stop or a kill, each file was removed, and the two that hold leases were emptied, garbled, zeroed in part or swapped for older ones. Leases were lost only where README.md warns of it.
- **Running short.** A file that couldn't grow, 128 file descriptors, strangers who say nothing, and a ledger that filled the server's memory.

### For the owner to decide
Each of these was seen. None counts as a bug, since it's documented or could fairly be wanted.
1. **Should TABLETS refuse a name that's given twice?** With `north:TOKEN1,north:TOKEN2`, the server starts without a warning. Both tablets' `REQUEST mon-1 50` got `OK mon-1 1-50 offered none`, and the second could return the first's numbers. That suits changing a token, but if it's a slip in copying a line, two tablets write the same numbers on bags.
2. **Should `start-at` be able to give up the last number?** It takes at most 999,999,999, so after a restore there may be no number high enough. A tablet leased all of `TOP 999999990-999999999`. After restoring an earlier copy, `start-at 999999999` printed that TOP had 1 left, and another tablet then got 999,999,999 again. A lease from any range near the top also makes a restore skip nearly all of the main sequence.
3. **Should a huge skip or range need confirming?** Neither can be undone. On a new ledger, `start-at 999999999` or `trench T1 100-999999999` succeeded at once, and the next trench's range was refused.
4. **Should the ledger remember ranges through a restore?** If step 1 of "After a restore" is missed, nothing warns of it. With `T2 2000-2099` forgotten and `start-at 1990`, the main sequence offered 1990-2039.
5. **Should `serve` stop if the ledger doesn't fit in memory?** With 342,000 leases and `STET_MEMORY=24M`, it said that it was listening, logged that memory was short, and hadn't answered HELLO after 30 s. With 32M it answered. A dig is unlikely to meet this.
6. **The open question in NOTES.md.** A short lease behaves as it says there. Keep it: otherwise a tablet that lost the reply would have its repeat refused.

The owner has already accepted these two, and they're still as README.md says:
- **A ledger that loses its end after a kill, or is an older copy, offers numbers again.** With its file cut in half, a ledger of 300 leases opened with 141 and offered 1411-1420 a second time.
- **One tablet can take every connection.** Another then got `ERR try_again`. Silent strangers didn't keep it out.

## 2027-01-06, at 801fcb4
**No bug found.** The code is the same as above, so this looked where that review didn't.

### What was tried
All of it ran on the build from `stet release`, with real sockets and files. A real power cut wasn't tried.
- **Failing system calls.** About 3,600 runs of `serve`, `begin`, `start-at` and `trench` on a ledger with leases, each aiming an I/O error, a full disk, a kill or Ctrl-C at a different call. No lease that had been answered was lost, and no skip or range was half saved.
- **A disk that fails, stalls or recovers.** Repeats and LIST were answered through 70 s of failed writes or syncs, during a sync of 20 s, and when the log couldn't be written. Once there was room again, new requests worked without a restart.
- **Kills while the store rewrites its file.** None of 150 lost a lease or a return. With either file then removed or emptied, the ledger was whole or was refused.
- **Damage at every byte.** 35,000 copies, after a stop or a kill, had a bit flipped, the end cut off or 512 bytes zeroed. All matched README.md's table, and its advice for a ledger that's cut short worked. A refused ledger stayed refused on later tries, and a copy could be restored over a newer folder.
- **Older versions.** The builds from before trenches and before `or-fewer` opened or refused a newer ledger as README.md says, and their refusals lost nothing.
- **Paths and arguments.** A ledger inside another, one among other files, `..` through a link, a path that isn't UTF-8, and numbers such as `1,000` and `0x10000`.
- **Rude clients.** 3,000 connections were reset just after a REQUEST, and each repeat got the one right block. Eight that sent commands without a pause didn't hold up another tablet.

### For the owner to decide
The six questions above are still open. These were seen too. None counts as a bug, since each needs an operator's slip or choice.

7. **Should README.md warn against forcing an older version to start?** A tablet leased 1-10 from `T1 1-100`. The build from before trenches (8b4d73f) refused that ledger, but said "To start this one and lose the data, add the line go-back:… to state.through". After that was done and it had run, today's build offered 1-10 to another tablet, while still listing the first one's lease. Neither the message nor README.md says that numbers would go out twice, or to run `start-at`.
8. **Should README.md warn against serving a copy beside the original,** as on a spare laptop? Both servers offered 1-5, to different tablets, and neither noticed. It only warns about restoring a copy.
9. **Should `serve` refuse a short token?** With the token `4821`, it logged a warning and served. A local stranger guessed it in half a second, since wrong tries weren't slowed, and returned that tablet's numbers. The tokens that README.md shows how to make are safe from this.
10. **Should TABLETS guard against a name and token that are swapped?** With `{"north tablet":"SECRET"}`, `serve` stopped and printed "the token of SECRET has to be one word". With `SECRET:north`, it warned and served, and `HELLO north` got `OK SECRET`.
11. **Should `serve` warn when a name that has leases is gone from TABLETS?** After `south` was retyped as `South`, with the same token, a repeat of `REQUEST a 5` got 6-10 in place of 1-5. README.md does say that leases belong to the name.
