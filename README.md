# Trench context numbers

Archaeologists give every layer, pit or wall that they uncover a **context number**, which goes on its records and on its bags of finds. If two contexts get the same number, their finds can't be told apart.

This program is a TCP server that hands those numbers out to a dig's tablets. The tablets are often offline in the trenches, so each one **leases** a block of numbers in advance, and returns those that it didn't use. The server records every lease in a **ledger** on disk. It never offers a number again, even if it was returned, the reply was lost or the server restarted, since it may already be written on a bag.

## Running it
Build the program with `stet release`. Then run these lines in bash. They begin a ledger, which is done once for each dig, give two tablets a name and a random token each, and start the server.

    out/main --ledger ledger begin 1
    NORTH=$(openssl rand -hex 16) SOUTH=$(openssl rand -hex 16)
    TABLETS=north:$NORTH,south:$SOUTH out/main --ledger ledger serve --listen 127.0.0.1:7000 &
    sleep 1

Now play the north tablet. It asks for 50 numbers, acknowledges them, returns the last 20, repeats its request and lists its leases.

    exec 3<>/dev/tcp/127.0.0.1/7000
    printf '%s\n' "HELLO $NORTH" "REQUEST mon-1 50" "ACK mon-1" "RETURN mon-1 31-50" "REQUEST mon-1 50" "LIST" >&3
    head -n 7 <&3

That prints:

    OK north
    OK mon-1 1-50 offered none
    OK mon-1 1-50 acknowledged none
    OK mon-1 1-50 acknowledged 31-50
    OK mon-1 1-50 acknowledged 31-50
    OK 1 end
    mon-1 1-50 acknowledged 31-50

Stop the server with SIGTERM:

    kill $! && wait

### The ledger
- **If some numbers are already used on paper,** give `begin` a higher one, up to 999,999,999. It makes the folder if need be. If the folder has a ledger already, it exits with 2 and changes nothing.
- **A ledger numbers one site,** so give each site its own ledger and server.
- **Never serve a copy of a ledger beside the original,** as on a spare laptop. Both would offer the same numbers.
- **To back a ledger up,** first stop the server with SIGTERM, and then copy the whole folder. Read [Recovering a ledger](#recovering-a-ledger) before you serve a copy.
- **A skip or a range takes effect at once and can't be undone,** so check its numbers before you run `start-at` or `trench`.

### The tablets
- **For real tablets, listen on the site network's address.** Tokens aren't encrypted on the way, so use a network that you trust, or a VPN.
- **To add a tablet or change a token,** change TABLETS and restart. Leases belong to the name, so give a replacement tablet a new name unless it has the old one's records.
- **Retyping a tablet's name, even in another case, makes it a new tablet,** whose repeated requests get new blocks.
- **Each tablet needs its own name, and a token that's one word of 16 to 250 bytes.** Otherwise `serve` exits with 2 before it listens. Its message gives the entry's place, counting from 1, or both places for a repeated name. It shows no name or token, since either may be the secret.
- **Only a token's length and form are checked.** That can't show that it's random, so make each one as above. Nor can it catch a token that's been swapped with a name of 16 bytes or more, which would let anyone who knows the name sign in. The name comes first in `name:token`, but last in TABLETS' other form, `{"token":"name"}`.
- **A faulty tablet can take every connection** and keep the others out. It can also use up its quota of leases, and those numbers never go out again. To stop it, take it out of TABLETS and restart.

### Numbering by trench
To have a bag marked 312 come from trench 3, set a **range** of numbers aside for each trench, while the server is stopped.

    out/main --ledger ledger trench T1 100-199
    out/main --ledger ledger trench T2 200-299
    out/main --ledger ledger trench T3 300-399

The last line prints `trench T3 has 300-399, with 100 left`. Once you serve again, any tablet can ask for any trench's numbers.

| A tablet sends | It gets |
|-|-|
| `REQUEST tue-1 20 T3` | `OK tue-1 300-319 offered none T3` |
| `REQUEST tue-2 60` | `OK tue-2 400-459 offered none` |
| `TRENCHES` | `OK 3 end`, `T1 100-199 100`, `T2 200-299 100` and `T3 300-399 80` |
| `REQUEST tue-3 90 T3` | `ERR exhausted` |
| `REQUEST tue-3 90 T3 or-fewer` | `OK tue-3 320-399 offered none T3` |

A request with no trench uses the **main sequence,** which steps over the ranges. Here its next number was 51, and 60 numbers didn't fit below 100, so 51-99 are never issued.

If a trench runs short, give it another range, such as `trench T3 1300-1399`. A range is never resized or removed. A new one is refused, with exit code 2, if it overlaps another or starts below the main sequence's next number. Giving a trench a range that it already has changes nothing, and prints what's left. A trench's name follows the rules for a key, below, and a range is written as in RETURN. If a name looks like one of the program's options, put `--` before it.

## The protocol
A command is a line of words, at most 256 bytes long, and ends with LF or CR LF. The first has to be HELLO.

| Command | Reply | What it does |
|-|-|-|
| `HELLO token` | `OK name` | Says which tablet this is |
| `REQUEST key count` | `OK lease` | Leases the main sequence's next 1 to 1,000 numbers that are consecutive and outside every range |
| `REQUEST key count trench` | `OK lease` | Leases them from the lowest of the trench's ranges that has enough left. A block never spans two ranges, and a remainder stays for a smaller request. The main sequence doesn't move |
| `REQUEST key count trench or-fewer` | `OK lease` | Does the same, but if no range has enough, leases all that's left of the one with the most, or the lowest on a tie. So read the block's size from the reply |
| `ACK key` | `OK lease` | Records that the block arrived |
| `RETURN key first-last` | `OK lease` | Records that these numbers won't be used. For one number, write `7-7` |
| `LIST` or `LIST key` | `OK n end` or `OK n more`, and then n leases, one on each line | Lists up to 100 of the tablet's leases, in the ASCII order of their keys. After `more`, send the last key for the next page |
| `TRENCHES` or `TRENCHES number` | `OK n end` or `OK n more`, and then n lines such as `T3 300-399 80` | Lists up to 100 ranges in numerical order, each with its trench and how many numbers it has left. With a number, it lists those that start above it. After `more`, send the last range's first number |

The word `or-fewer` only counts after a trench, so `REQUEST a 5 or-fewer` names a trench called `or-fewer`.

A **key** is the tablet's own name for a request, and has 1 to 64 letters, digits, `-`, `_` or `.`. A UUID will do. Save it before you send it, and never use it for another request.

Every command after HELLO is safe to send again, so if no reply comes, reconnect and repeat it. A **repeated request** gets its original lease as it stands now. A request counts as a repeat if it has the lease's key, trench and size, with or without `or-fewer`. If the lease has fewer numbers than were asked for, the very request that got it counts too.

A **lease** is written as four words: its key, its block, its standing, and the ranges that were returned, as in `7-7,31-50` or `none`. A trench's lease has the trench as a fifth word. The standing is `offered`, then `acknowledged`, or `returned` once the whole block has been. Leases never expire. A tablet may use its numbers as soon as they're offered, and may return them without acknowledging first.

| Refusal | Why |
|-|-|
| `ERR bad_argument` | A key, a count, a trench's name, a number or a range is malformed or out of range |
| `ERR key_reused` | The key belongs to a request for a different count or trench. Having no trench counts as different |
| `ERR no_trench` | No range has been set aside for that trench |
| `ERR no_lease` | This tablet has no lease with that key |
| `ERR outside_block` | Some of the numbers aren't in that lease, so none were returned |
| `ERR over_quota` | The tablet has had 10,000 leases, counting those for every trench and those that it returned |
| `ERR exhausted` | None of the trench's ranges has enough left (with `or-fewer`, any left), or the main sequence's block would go past 999,999,999 |
| `ERR unauthorized` | The first line wasn't HELLO with a known token |
| `ERR bad_command` | The line isn't a command |
| `ERR try_again` | The server is busy, is stopping or can't save. The command may have taken effect, so repeat it later |

If several apply to a REQUEST, it gets the first in the table. The server hangs up after the last three, and on a tablet that's silent for a minute.

## What's proved, and what's only tested
`stet prove --thorough` checks the proofs, and `stet test --thorough --scripts` runs the tests. `stet prove --list-claims` gives the exact claims.

### Proved
- **No number goes out twice.** The server listens only if no number in its ledger's leases could still be offered, and from then on no new lease has a number that was already in one. If only this version has changed a ledger, it always passes that check, no number is in two of its leases, and a trench's numbers are only in leases for that trench, which have no others.
- **No change undoes an earlier one.** A lease keeps its tablet, its request, its block, its acknowledgment and its returned numbers. A range keeps its trench and its ends, never overlaps another and never gets numbers back. The main sequence never goes back.
- **A request gets the block that the protocol describes,** and is refused only for the protocol's reasons, in their order. A repeat gets its lease as it stands, and uses up nothing.
- **A tablet reaches only its own leases.** It can acknowledge any of them, and a return gives up exactly the numbers that it names, if they're all in that lease. A command changes no other lease, and one that the ledger refuses changes nothing. The reason for a refusal depends only on the tablet's own leases, on whether the trench is known and on whether the numbers have run out. But a tablet can tell from its own blocks, and from TRENCHES, how many numbers went to others or were skipped.
- **Leases and ranges are shown as they stand.** A lease's standing is the one that the protocol gives. The pages of LIST and TRENCHES come from the saved ledger, are in order, and leave nothing out.
- **The ledger accepts `begin`, `start-at` and `trench` exactly when this page says,** and no tablet can run them. Only `begin` begins a ledger, and it never changes one that's there. A new range has all of its numbers left. `start-at N` gives up just the numbers below N, and no lease made after it has one.
- **Success is reported only after a save.** A tablet gets OK for a request, an acknowledgment or a return only once a change has been saved, or if its lease was already saved like that. `trench` and `start-at` wait for a save too.
- **The entries that are read from TABLETS pass their check** exactly when no two have the same name, and each token has 16 to 250 bytes and can be sent in a HELLO.

### The limits of the proofs
- They assume that the disk keeps what it has saved, so they don't cover the leases that a restored or damaged ledger has lost. Many also assume that the ledger's ranges were saved by `trench`, so that none overlap.
- They trust the libraries that store the ledger and check tokens.
- They don't cover reading a command from its text, or wording and sending its reply.
- Where they say when a command succeeds or is refused, that's the ledger's decision. Any command can still fail if the server is busy or can't save. That a tablet gets an answer at all, and that a refusal is the ledger's own, are only tested.
- Where a success waits for a change to be saved, it's only tested that the change is that command's own.

### Checked as it runs
Before each save, the program checks that a new lease or range has only numbers that were free for it, that the change undoes no earlier one, and that the ledger stays begun. `begin` checks that a ledger which was never begun has used no numbers, and a lease's returned ranges are checked as it's read from the disk. These checks don't look for overlaps among the leases or the ranges that are read, and can't tell that a lease has been lost.

### Only tested
- **Saving.** What was saved survives a crash, a power cut, a full disk or a failed sync, and lists show nothing unsaved. Repeats, refusals and lists are still answered while the disk is full, failing or slow to save, since they need no write. Those faults are simulated, and the built server is also killed under load.
- **Races.** Commands that arrive together all count, and a `begin` that's interrupted, or races with another, begins the ledger at most once.
- **Tokens.** Every entry in TABLETS is read, and the server stops if one doesn't pass. A token leads to the right tablet, and is never logged, saved or shown in a message.
- **Text.** Lines and arguments are read rightly, and their limits on size and time hold. Replies, messages and exit codes are right, including the count of numbers that a range has left. Random sessions are compared with a plain model.
- **Recovery.** A folder with no ledger is refused, damage is refused or accepted as the table below says, the steps for recovery work, and older versions' ledgers open.
- **Size and memory.** The built program copes with 2,000 ranges, and with 100 clients that ask for the largest pages and don't read them, in 64 MB. Smaller pages and repeats are still answered while memory is short. It's proved that memory is set aside before a page unless its returned ranges were counted as 1,000 or fewer, but only tested that the count is right and the memory is enough.

## Recovering a ledger
The server answers OK only once the disk says that the change is saved, so an answer survives a crash, a power cut, a full disk or a write that fails. It may not survive a disk, a repair or a copy that loses what was saved. **A ledger that has forgotten some leases offers their numbers again,** unless you skip ahead before you serve it.

### Skipping ahead
Choose a **safe number,** which is well above any that a tablet could hold, in any trench or in the main sequence. Make it no lower than any that you've given `start-at` before. That command only skips ahead, and refuses to go below the main sequence's next number. The number can be as high as 1000000000, which gives up every number that's left. Here it's 1000. If the dig has no trenches, you only need step 2.

1. Run all of the dig's `trench` commands again, which is safe. Otherwise the main sequence could hand out a forgotten range's numbers. One is refused if the main sequence has passed the start of its range, so give that trench a new range in step 3.
2. Skip to the safe number, which also gives up every number below it that a range has left.

       out/main --ledger ledger start-at 1000

   It prints each range that lost numbers. In the example above, T3 had none left to lose, so that's:

       no new block starts below 1000
       trench T1 has 100-199, with 0 left
       trench T2 has 200-299, with 0 left

3. Give each trench that has run out a new range.

       out/main --ledger ledger trench T1 1100-1199
       out/main --ledger ledger trench T2 1200-1299
       out/main --ledger ledger trench T3 1300-1399

This keeps the numbers unique, but doesn't bring back what was lost. A lost lease's ACK or RETURN gets `ERR no_lease`, and a repeat of its REQUEST gets a new block.

### If there's no ledger
`serve`, `start-at` and `trench` exit with 2 and make none, so a mistyped path can't start the numbers again. First check the path. If the ledger really is lost and you have no copy, run `begin` with a safe number.

### If you restore a copy
The server can't know what it has offered or set aside since the copy was made, so always skip ahead before you serve.

### If the ledger is damaged
The leases are in `state.0` or `state.1`, in the ledger's folder.

| Damage | After a clean stop | After a crash, a kill or a power cut |
|-|-|-|
| That file is missing or empty | Refused | Refused |
| Both files are missing, or both are empty | Taken for no ledger | Taken for no ledger |
| A lease is garbled, and there are whole ones after it | Refused | Refused |
| The last leases are cut off, zeroed or garbled | Refused, as long as `state.end` is intact | **May be accepted** |
| The whole folder is an older copy | **Accepted** | **Accepted** |

**If it's accepted, you may get no warning.** A lost end looks like a write that the crash interrupted, and can take every lease since the last clean stop. The server may log that it moved some bytes to `state.torn`, but it can also say nothing. So skip ahead if it didn't stop cleanly, and the disk has had errors or repairs or the folder has been copied since. Do the same if a tablet has a lease that its LIST doesn't show.

**If it's refused,** `serve`, `start-at`, `trench` and `begin` all exit with 4. Keep a copy of the folder. If the message says that it's cut short, you can remove `state.end` as it suggests, but then skip ahead **before you serve**. Otherwise restore a copy, or run `begin` with a safe number in a new folder.

### If an older version was forced to start
This version opens an earlier one's ledger as it was. But a version without trenches refuses a ledger that has a range, and one without `or-fewer` refuses a ledger in which a lease has fewer numbers than were asked for. Its message suggests adding a `go-back` line to `state.through`. **Don't add it, and run this version instead.** A version without trenches would drop every range and keep their leases, and would then offer those numbers a second time.

If this version finds a leased number that could be offered again, `serve` exits with 4 before it listens, and gives the highest such number. That counts returned numbers, and the leases of tablets that have left TABLETS. To recover, even if `serve` doesn't refuse, stop the older version, remove the `go-back` line, and skip ahead with this version.

The ledger is then served with all of its leases, even if some overlap. To find numbers that may be on two bags, compare the tablets' LISTs. The old leases have lost their trench, so a repeat of a REQUEST that named one gets `ERR key_reused`. If the version had trenches and only lacked `or-fewer`, no number is at risk, and only the repeat of a request that got fewer is refused.
