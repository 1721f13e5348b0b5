# Notes

## Open questions
None.

## Rules that must always hold
1. No number is ever in two leases, whichever trenches they're for, even if it was returned, its offer was never acknowledged, or the server restarted.
2. If I send a request again, I get my original block as it stands now, and no new numbers are used up.
3. Whatever the server has answered with OK is still true after a crash or a power cut.
4. Only my tablet can see, acknowledge or return my numbers.
5. A return gives up exactly the numbers that I name, and a refused command changes nothing.
6. My lease stays mine however long I'm offline. Its block never changes, and an acknowledgment or a return is never undone.
7. A ledger that was begun stays begun, and its main sequence's next number never goes back.
8. Only `begin` ever begins a ledger, and it never changes one that's there.
9. If `start-at` says that it succeeded, it was on a ledger that had already been begun.
10. If the server is listening, each name in TABLETS has exactly one token, of 16 to 250 bytes, and every token can sign in.
11. A trench's numbers go out only in leases for that trench, and those leases have no others.
12. Once `start-at N` has succeeded, no new lease has a number below N.
13. A trench's range is never resized or removed, and no two ranges overlap. No tablet can set one aside.
14. A new lease never has more numbers than I asked for. It has fewer only if I said `or-fewer`, and none of the trench's ranges had enough.
15. With `or-fewer`, I'm never told `exhausted` while the trench has a number left.
16. No message about TABLETS shows any of its names or tokens.
17. The server never offers a number that's already in one of its ledger's leases, however that ledger came about.

Rules 1, 3 and 11 to 13 rest on a disk that keeps what it has saved (README.md, "If the ledger is damaged"). They and rule 2 also rest on no older version being forced to start. There's to be no second file and no automatic skip, since power cuts are routine on a dig, and a gap after each would waste its numbers.

## Other rules
- Commands, keys and trenches' names are case-sensitive, and a blank line is a bad command.
- A line that's cut off before its line break isn't run, and one that takes over 30 seconds to arrive ends the connection.
- Commands can be sent together. They run in order, and each reply is sent before the next one runs.
- While memory is short, a LIST whose page has over 1,000 returned ranges waits its turn or gets `ERR try_again`, and a client that stops reading such a page for a few seconds is cut off. Smaller pages don't wait.
- The server takes about five connections for each MB of its memory, or fewer if it's short of file descriptors. The next gets `ERR try_again`.
- Returning numbers doesn't acknowledge a lease, and returned leases still count toward the quota.
- A repeated request is answered even at the quota, or after the main sequence or its trench has run out.
- A short lease remembers the count that was asked for. If `REQUEST h 30 T1 or-fewer` got 19 numbers, that very request gets its lease again, while `h 30 T1` and `h 25 T1 or-fewer` get `ERR key_reused`.
- A request for a lease's own size and trench is a repeat with or without `or-fewer`, whichever way it was first sent.
- The main sequence's next number is the one after its last block, or the one that `begin` or `start-at` last gave. It can be inside a trench's range, and a refused request doesn't move it.
- A trench whose ranges have nothing left is still known, so it gets `ERR exhausted` and not `ERR no_trench`.
- If a new range overlaps several others, `trench` names the lowest. If it also starts below the main sequence's next number, the message gives that too.
- A repeat, a refusal, LIST or TRENCHES needs no write, so a running server answers it even while the disk is full, failing or slow to save.
- If TABLETS has a pair with no colon, or JSON that's broken or repeats a key, it can't be read, so its refusal gives no entry's place. Nor does the one for a token that two names share.
- If the ledger could offer a leased number and TABLETS is wrong too, `serve` reports the ledger, and exits with 4.
- Only one process can use a ledger at a time, so stop the server before `start-at` or `trench`. The second exits with 3, even if it's `begin`.
