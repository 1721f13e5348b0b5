# Notes

## Open questions
None.

## Rules that must always hold
1. The server never offers a number that's already in one of its ledger's leases, however that ledger came about. That holds across trenches and restarts, and even if the number was returned or its offer was never acknowledged.
2. A tablet that sends a request again gets its original block as it stands now, and no new numbers are used up.
3. Whatever the server has answered with OK is still true after a crash or a power cut.
4. A lease stays with its tablet however long that's offline, and no other can see, acknowledge or return it. Its block never changes, and an acknowledgment or a return is never undone.
5. A return gives up exactly the numbers that it names, and a refused command changes nothing.
6. Only `begin` begins a ledger, and it never changes one that's there. A ledger that was begun stays begun, and `start-at` succeeds only on such a ledger.
7. The main sequence's next number never goes back, and once `start-at N` has succeeded, no new lease has a number below N.
8. A trench's numbers go out only in leases for that trench, and those leases have no others.
9. A trench's range is never resized or removed, and no two ranges overlap. No tablet can set one aside.
10. A new lease never has more numbers than were asked for. It has fewer only with `or-fewer`, when none of the trench's ranges had enough. Such a request is never told `exhausted` while the trench has a number left.
11. If the server is listening, each name in TABLETS has exactly one token, of 16 to 250 bytes, and every token can sign in.
12. No message about TABLETS shows any of its names or tokens.

Rules 1, 3 and 7 to 9 rest on a disk that keeps what it has saved. They and rule 2 also rest on no older version being forced to start (README.md, "Recovering a ledger"). There's to be no second file and no automatic skip, since power cuts are routine on a dig, and a gap after each would waste its numbers.

## Other rules
- Commands, keys and trenches' names are case-sensitive, and a blank line is a bad command.
- A line that's cut off before its line break isn't run, and one that takes over 30 seconds to arrive ends the connection.
- Commands can be sent together. They run in order, and each reply is sent before the next one runs.
- While memory is short, a LIST whose page has over 1,000 returned ranges waits its turn or gets `ERR try_again`, and a client that stops reading such a page for a few seconds is cut off. Smaller pages don't wait.
- The server takes about five connections for each MB of its memory, or fewer if it's short of file descriptors. The next gets `ERR try_again`.
- Returning numbers doesn't acknowledge a lease.
- A repeated request is answered even at the quota, or after the main sequence or its trench has run out.
- The main sequence's next number is the one after its last block, or the one that `begin` or `start-at` last gave. It can be inside a trench's range, and a refused request doesn't move it.
- If a new range overlaps several others, `trench` names the lowest. If it also starts below the main sequence's next number, the message gives that too.
- If TABLETS has a pair with no colon, or JSON that's broken or repeats a key, it can't be read, so its refusal gives no entry's place. Nor does the one for a token that two names share.
- If the ledger could offer a leased number and TABLETS is wrong too, `serve` reports the ledger, and exits with 4.
- Only one process can use a ledger at a time, so stop the server before `start-at` or `trench`. The second exits with 3, even if it's `begin`.
