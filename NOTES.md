# Notes

## Open questions
None.

## Rules that must always hold
1. No number is ever in two leases, even if it was returned, its offer was never acknowledged, or the server restarted.
2. If I send a request again, I get my original block as it stands now, and no new numbers are used up.
3. Whatever the server has answered with OK is still true after a crash or a power cut.
4. Only my tablet can see, acknowledge or return my numbers.
5. A return gives up exactly the numbers that I name, and a refused command changes nothing.
6. My lease stays mine however long I'm offline. Its block never changes, and an acknowledgment or a return is never undone.
7. A ledger that was begun stays begun, and its next number never goes back.
8. Only `begin` ever begins a ledger, and it never changes one that's there.
9. If `start-at` says that it succeeded, it was on a ledger that had already been begun.
10. If the server is listening, every token in TABLETS can sign in.

Rules 1 and 3 rest on a disk that keeps what it has saved (README.md, "If the ledger is damaged"). There's to be no second file and no automatic skip, since power cuts are routine on a dig, and a gap after each would waste its numbers.

## Other rules
- Commands and keys are case-sensitive, and a blank line is a bad command.
- A line that's cut off before its line break isn't run, and one that takes over 30 seconds to arrive ends the connection.
- Commands can be sent together. They run in order, and each reply is sent before the next one runs.
- While memory is short, a LIST whose page has over 1,000 returned ranges waits its turn or gets `ERR try_again`, and a client that stops reading such a page for a few seconds is cut off. Smaller pages don't wait.
- The server takes about five connections for each MB of its memory, or fewer if it's short of file descriptors. The next gets `ERR try_again`.
- Returning numbers doesn't acknowledge a lease, and returned leases still count toward the quota.
- A repeated request is answered even at the quota, or after the numbers have run out.
- A repeat, a refusal or a list needs no write, so a running server answers it even while the disk is full, failing or slow to save.
- Only one process can use a ledger at a time, so stop the server before `start-at`. The second exits with 3, even if it's `begin`.
