# Trench context numbers

A TCP server that leases blocks of context numbers to an excavation's tablets, so that they can number what they find while they're offline. It never issues a number twice.

## Running it
Build it with `stet release`. Then begin a ledger, which is done once for each dig, give each tablet a name and a random token, and serve:

    out/main --ledger ledger begin 1
    NORTH=$(openssl rand -hex 16) SOUTH=$(openssl rand -hex 16)
    TABLETS=north:$NORTH,south:$SOUTH out/main --ledger ledger serve --listen 127.0.0.1:7000 &

Once it's listening, play a tablet in bash:

    exec 3<>/dev/tcp/127.0.0.1/7000
    printf '%s\n' "HELLO $NORTH" "REQUEST mon-1 50" "ACK mon-1" "RETURN mon-1 31-50" "REQUEST mon-1 50" "LIST" >&3
    head -n 7 <&3

It prints:

    OK north
    OK mon-1 1-50 offered none
    OK mon-1 1-50 acknowledged none
    OK mon-1 1-50 acknowledged 31-50
    OK mon-1 1-50 acknowledged 31-50
    OK 1 end
    mon-1 1-50 acknowledged 31-50

- **For real tablets,** listen on the site network's address. Tokens aren't encrypted on the way, so use a network that you trust, or a VPN.
- **To add a tablet or change a token,** change TABLETS and restart. Leases belong to the name, so give a replacement tablet a new name unless it has the old one's records.
- **Each tablet needs its own name,** in which case matters, and a token that's one word of 16 to 250 bytes. Otherwise `serve` exits with 2 before it listens. Its message gives the entry's place, counting from 1, or both places for a repeated name. It shows no name or token, since either may be the secret.
- **Only a token's length and form are checked.** That can't show that it's random, so make each one as above. Nor can it catch a token that's been swapped with a name of 16 bytes or more, which anyone who knows the name could then sign in with. The name comes first in `name:token`, but last in TABLETS' other form, `{"token":"name"}`.
- **If a tablet is faulty,** it can take every connection and keep the others out, since one tablet's connections have no limit of their own. It can also use up its quota of leases, and those numbers never go out again. To stop it, take it out of TABLETS and restart.
- **For several sites,** give each its own ledger and server. A ledger numbers one site.
- **If some numbers are already used on paper,** give `begin` a higher one, up to 999,999,999. It makes the folder if need be. If the folder has a ledger already, it exits with 2 and changes nothing.
- **If you restore an old copy of the ledger,** the server can't know what it offered since. Before you serve, run `out/main --ledger ledger start-at N`, with a number well above any that a tablet could hold. It only skips ahead, and never goes back. N can be as high as 1000000000, which gives up every number that's left. If the dig has trenches, see "After a restore" below.
- **If `serve`, `start-at` or `trench` finds no ledger,** it exits with 2 and makes none, so a mistyped path can't start the numbers again. First check the path. If the ledger really is lost and you have no copy, run `begin` with a number well above any that a tablet could hold.

## Numbering by trench
To have a bag marked 312 come from trench 3, set a range aside for each trench. Stop the server first.

    out/main --ledger ledger trench T1 100-199
    out/main --ledger ledger trench T2 200-299
    out/main --ledger ledger trench T3 300-399

The last prints `trench T3 has 300-399, with 100 left`. Then serve again, and any tablet can ask for any trench:

| A tablet sends | It gets |
|-|-|
| `REQUEST tue-1 20 T3` | `OK tue-1 300-319 offered none T3` |
| `REQUEST tue-2 60` | `OK tue-2 400-459 offered none` |
| `TRENCHES` | `OK 3 end`, `T1 100-199 100`, `T2 200-299 100` and `T3 300-399 80` |
| `REQUEST tue-3 90 T3` | `ERR exhausted` |
| `REQUEST tue-3 90 T3 or-fewer` | `OK tue-3 320-399 offered none T3` |

A request with no trench uses the **main sequence,** which steps over the ranges. Here its next number was 51, and 60 numbers didn't fit below 100. So 51-99 are never issued.

- **A name** follows the rules for a key, and a range those for RETURN. If a name looks like one of the program's options, put `--` before it.
- **If a trench runs short,** give it another range, such as `trench T3 1300-1399`. A block comes from the lowest of its ranges that has enough left, and never spans two. A remainder stays for a smaller request.
- **To take what a trench has left,** add `or-fewer`. If none of its ranges has enough, the tablet gets all that's left of the one with the most, or the lowest on a tie. So read the block's size from the reply. The word only counts after a trench: `REQUEST a 5 or-fewer` names a trench called `or-fewer`.
- **A range is never resized or removed.** A new one is refused, with exit code 2, if it overlaps another or starts below the main sequence's next number. Giving a trench a range that it already has changes nothing, and prints what's left.
- **A ledger from an earlier version** opens as it was. Once it has a range, a version without trenches refuses to open it. Once a lease has fewer numbers than were asked for, so does a version without `or-fewer`. Don't force one to start (see "If an older version was forced to start").

### After a restore
A restored copy may have forgotten leases in any trench, and any range that was set aside since. Choose a number well above any that a tablet could hold, **in any trench** or in the main sequence, and no lower than any that you've given `start-at` before. Here it's 1000. Before you serve:

1. Run the `trench` commands again that you ran since the copy was made. It's safe to repeat them all. Otherwise the main sequence could hand out a forgotten range's numbers.
2. Skip ahead, which also gives up every number below 1000 that a range has left:

       out/main --ledger ledger start-at 1000

   It prints each range that lost numbers:

       no new block starts below 1000
       trench T1 has 100-199, with 0 left
       trench T2 has 200-299, with 0 left
       trench T3 has 300-399, with 0 left

3. Give those trenches new ranges:

       out/main --ledger ledger trench T1 1100-1199
       out/main --ledger ledger trench T2 1200-1299
       out/main --ledger ledger trench T3 1300-1399

Do the same wherever the next section says to run `start-at`.

## If the ledger is damaged
The server answers OK only once the disk says that the change is saved. So an answer survives a crash, a power cut, a full disk or a write that fails. It may not survive a disk, a repair or a copy that loses what was saved. The leases are in `state.0` or `state.1`, in the ledger's folder.

| Damage | After a clean stop | After a crash, a kill or a power cut |
|-|-|-|
| That file is missing or empty | Refused | Refused |
| Both files are missing, or both are empty | Taken for no ledger | Taken for no ledger |
| A lease is garbled, and there are whole ones after it | Refused | Refused |
| The last leases are cut off, zeroed or garbled | Refused, as long as `state.end` is intact | **May be accepted** |
| The whole folder is an older copy | **Accepted** | **Accepted** |

**If it's accepted, the server forgets the lost leases and offers their numbers again.** A lost end looks like a write that the crash interrupted, and can take every lease since the last clean stop. The server may log that it moved some bytes to `state.torn`, but it can also say nothing. So if it didn't stop cleanly, and the disk has had errors or repairs or the folder has been copied since, run `start-at` before you serve, with a number well above any that a tablet could hold. Do the same if a tablet has a lease that its LIST doesn't show. To copy a ledger, first stop the server with SIGTERM, and take the whole folder.

**If it's refused,** `serve`, `start-at`, `trench` and `begin` all exit with 4, and say to skip ahead before you serve. Keep a copy of the folder. If the message says that it's cut short, you can remove `state.end` as it suggests, but then run `start-at` in the same way **before you serve**. Otherwise restore a copy and run `start-at` on that, or run `begin` in a new folder. Either needs a number well above any that a tablet could hold.

Skipping ahead keeps the numbers unique, and doesn't bring back what was lost. A lost lease's ACK or RETURN gets `ERR no_lease`, and a repeat of its REQUEST gets a new block.

## If an older version was forced to start
An older version that refuses a ledger suggests adding a `go-back` line to `state.through`. **Don't add it, and run this version instead.** A version without trenches would drop every range and keep their leases, and would then offer those numbers a second time.

This version doesn't serve a ledger while the main sequence or a range could still offer a number that's in one of its leases. That counts returned numbers, and the leases of tablets that have left TABLETS. `serve` exits with 4 before it listens, and gives the highest such number. To recover, even if `serve` doesn't refuse:

1. Stop the older version, and remove the `go-back` line.
2. Follow the steps in "After a restore" with this version, repeating all of the dig's `trench` commands. One is refused if the main sequence has passed the start of its range, so give that trench a new range in the last step.

The ledger is then served with all of its leases, even if some overlap. To find numbers that may be on two bags, compare the tablets' LISTs. The old leases have lost their trench, so a repeat of a REQUEST that named one gets `ERR key_reused`. If the version had trenches and only lacked `or-fewer`, no number is at risk, and only the repeat of a request that got fewer is refused.

## The protocol
A command is a line of words, at most 256 bytes long, and ends with LF or CR LF. The first has to be HELLO.

| Command | Reply | What it does |
|-|-|-|
| `HELLO token` | `OK name` | Says which tablet this is |
| `REQUEST key count` | `OK lease` | Leases the main sequence's next 1 to 1,000 numbers that are consecutive and outside every range. A repeat gets the original lease as it stands now |
| `REQUEST key count trench` | `OK lease` | Does the same from that trench's ranges, and doesn't move the main sequence |
| `REQUEST key count trench or-fewer` | `OK lease` | Does the same, but if none of the trench's ranges has enough, leases all that's left of the one with the most |
| `ACK key` | `OK lease` | Records that the block arrived |
| `RETURN key first-last` | `OK lease` | Records that these numbers won't be used. For one number, write `7-7` |
| `LIST` or `LIST key` | `OK n end` or `OK n more`, and then n leases, one on each line | Lists up to 100 of the tablet's leases, in the ASCII order of their keys. After `more`, send the last key for the next page |
| `TRENCHES` or `TRENCHES number` | `OK n end` or `OK n more`, and then n lines such as `T3 300-399 80` | Lists up to 100 ranges in numerical order, each with its trench and how many numbers it has left. With a number, it lists those that start above it. After `more`, send the last range's first number |

A **key** is the tablet's own name for a request: 1 to 64 letters, digits, `-`, `_` or `.`. Save it before you send it, and never use it for another request. A UUID will do. Every command after HELLO is safe to send again, so if no reply comes, reconnect and repeat it. That includes an `or-fewer` request that got fewer. To any other request with its key, that lease is as if the tablet had asked for as many as it got.

A **lease** is four words: its key, its block, its standing, and the ranges that were returned, as in `7-7,31-50` or `none`. A trench's lease has the trench as a fifth word. The standing is `offered`, then `acknowledged`, or `returned` once the whole block has been. Leases never expire. A tablet may use its numbers as soon as they're offered, and may return them without acknowledging first.

| Refusal | Why |
|-|-|
| `ERR bad_argument` | A key, a count, a trench's name, a number or a range is malformed or out of range |
| `ERR key_reused` | The key belongs to a request for a different count or trench. Having no trench counts as different |
| `ERR no_trench` | No range has been set aside for that trench |
| `ERR no_lease` | This tablet has no lease with that key |
| `ERR outside_block` | Some of the numbers aren't in that lease, so none were returned |
| `ERR over_quota` | The tablet has had 10,000 leases, counting those for every trench |
| `ERR exhausted` | None of the trench's ranges has enough left (with `or-fewer`, any left), or the main sequence's block would go past 999,999,999 |
| `ERR unauthorized` | The first line wasn't HELLO with a known token |
| `ERR bad_command` | The line isn't a command |
| `ERR try_again` | The server is busy, is stopping or can't save. The command may have taken effect, so repeat it later |

If several apply to a REQUEST, it gets the first in the table. The server hangs up after the last three, and on a tablet that's silent for a minute.

## What's proved
The proofs have these limits:
- They assume that the disk keeps what it has saved, so they don't cover the leases that a restored or damaged ledger has lost. Many also assume that the ledger's ranges were saved by `trench`, so that none overlap.
- They trust the libraries that store the ledger and check tokens.
- They don't cover reading a command from its text, or wording and sending its reply.
- Where they say when a command succeeds or is refused, that's the ledger's decision. Any command can still fail if the server is busy or can't save. That a tablet gets an answer at all, and that a refusal is the ledger's own, are only tested.

**Of starting the server:**
- It listens only if no number in any of the ledger's leases could still be offered. Otherwise the check finds the highest such number. It finds none in a ledger that only this version has changed.
- The entries that are read from TABLETS pass their check exactly when no two have the same name, and each token has 16 to 250 bytes and would be read back from a HELLO. Reading them, and stopping if they don't pass, are only tested.

**Of every change that the program can save:**
- Once `serve` has accepted a ledger, no new lease has a number that was already in a lease, even if the old ones overlap.
- If only this version has changed the ledger, no number is in two leases, whichever trenches they're for, and whether or not they were acknowledged or returned.
- In such a ledger, a trench's numbers are only in leases for that trench, and each of those leases lies within one of its ranges.
- Blocks go out in rising order, within each range and within the main sequence.
- Once `start-at N` has succeeded, no new lease has a number below N.
- No two ranges overlap. A range is never resized, removed or given to another trench, and never gets numbers back.
- A lease is never removed, and keeps its tablet, its key, its block, its trench, the count that was asked for, its acknowledgment and every number that was returned.
- A ledger that was begun stays begun, and its main sequence's next number never goes back.
- A lease's returned ranges are inside its block and in order, and no two overlap or touch.

**Of each command:**
- A repeated request gets its lease as it stands, and changes nothing, even if it got fewer numbers than it asked for.
- A request counts as a repeat if it has the lease's key, trench and size. With `or-fewer`, the count that was first asked for will do in place of the size. Any other request with that key is refused.
- A new request is refused only if its trench is unknown, the tablet's quota has run out or the block fits nowhere, with the reasons in that order. With `or-fewer`, it's told `exhausted` only if the trench has no number left.
- A new lease never has more numbers than were asked for. It has fewer only with `or-fewer`, when none of the trench's ranges had enough. It then has all that was left of the range with the most, or the lowest on a tie.
- A trench's block is the next numbers in the lowest of its ranges that has room for that block. The other ranges and the main sequence stay as they were.
- A block with no trench is the lowest that fits outside every range, from the main sequence's next number on. The ranges stay as they were.
- A return succeeds exactly when all of its numbers are in that tablet's lease with that key. It adds just those numbers to the ones that were returned. An acknowledgment succeeds exactly when the tablet has that lease, and changes nothing else in it.
- A request, an acknowledgment or a return changes no other lease, and changes nothing if the ledger refuses it. An acknowledgment or a return changes no range.
- The reason for a refusal depends only on the tablet's own leases, on whether the trench is known and on whether the numbers have run out. But a tablet can tell from its own blocks, and from TRENCHES, how many numbers went to others or were skipped.
- A lease's standing is `returned` exactly when every number in its block has been. Otherwise it's `acknowledged` if the tablet has acknowledged it, and `offered` if not.
- A list has only the tablet's own leases, as they stand, in order and once each. It leaves none out: any that follows the given key is on the page or comes after it. It says `more` exactly when there are more, and then has 100.
- TRENCHES has the same guarantees for the ranges that start above the given number, in numerical order.
- On a ledger that has been begun, `trench` adds a range exactly when it overlaps no other and doesn't start below the main sequence's next number. All of its numbers are then left, and nothing else changes. If the trench already has that very range, it succeeds and changes nothing. In any other case it's refused.
- `begin` succeeds exactly when the ledger hasn't been begun, and then sets its first number. Otherwise it changes nothing. No other command begins a ledger.
- `start-at` succeeds exactly when the ledger has been begun and wouldn't go back. It then sets the main sequence's next number, and each range loses just the numbers that it had left below that. It never changes a lease.
- `trench` and `start-at` report success only once the ledger has accepted them and a change has been saved.

**Of a connection:**
- A command reaches the ledger unaltered, for the tablet that the token check named on that connection. No tablet can run `begin`, `start-at` or `trench`.
- The OK for a request, an acknowledgment or a return shows the lease that the ledger gave. It comes only once a change has been saved, or if the lease was already saved like that.
- LIST and TRENCHES are answered from the saved ledger.

Where a success waits for a change to be saved, it's only tested that the change is that command's own.

## What's checked as it runs
Before it listens, the server checks the ledger's leases and the entries in TABLETS, as "Of starting the server" says.

Before each save, the server also checks that a new lease has only fresh numbers from its own trench or the main sequence, that no lease loses anything, that a new range has only numbers that were free, that no range changes but by having fewer left, and that the ledger stays begun and doesn't go back. `begin` checks that a ledger which was never begun has used no numbers. The returned ranges are checked as a lease is read from the disk. It doesn't check whether the leases that it reads overlap each other, or the ranges do, and it can't tell that a lease has been lost (see "If the ledger is damaged").

## What's only tested
- That what the store has saved survives a crash, a power cut, a full disk or a failed sync, and that LIST and TRENCHES show nothing unsaved. Those are simulated, and the built server is also killed under load.
- That repeats, refusals and lists are still answered while nothing can be saved.
- Which damage to a ledger is refused, and that skipping ahead works after the rest. Those tests damage the file after a clean stop and after a kill.
- That a token leads to the right tablet and is never logged or saved, how a line is parsed, and the text of the replies and their sending. Random sessions are compared with a plain model.
- That the check before listening finds every token in TABLETS, so that each can sign in if the server is listening, and that its message gives the right places, and no name or token.
- That commands which arrive together all count, that `begin`, `start-at` and `trench` get what was typed, and that `serve` refuses a folder with no ledger.
- The count of numbers left that's shown for a range, which ranges `start-at` prints, and the reasons that a refused `trench` gives.
- That a ledger from before trenches or `or-fewer` opens, that the steps after a restore work, there and on a ledger that an older version was forced onto, and that the built program copes with 2,000 ranges, even in one trench.
- The exit codes and messages, and that a `begin` which is interrupted, or races with another, begins the ledger at most once.
- The 256 bytes and the 30 seconds for a line, and the silent minute.
- That clients who don't read their lists can't run the server out of memory. It's proved that memory is set aside before each page unless its returned ranges were counted as 1,000 or fewer. It's only tested that the count is right and the memory is enough: the built server gets 64 MB, and 100 such clients ask for the largest pages.
- That smaller pages and repeats are answered while memory is short.
