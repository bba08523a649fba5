# Reviews

## 2027-01-08, at b4951a4
Two bugs. Neither gives a wrong value, loses a commit or lets an unsafe run through.

### What was tried
- 37,000 random sets of templates, with totals, `when`, removals, hand-written touches, keys from
  reads, `--spare`, `--retry` and `--unrepaired`, through all six commands. An independent model
  agreed on who commits, what they show and what's saved, and replayed each printed order. `check`,
  `repair`, `run` and `compare` chose the same touches, and none was needless. Sparing untouched
  tables changed nothing, nor did reordering or repeating the names.
- Stores: `head` and the log cut short and changed at every byte (all refused), 21 loads killed part
  way (none half saved), 480 runs by eight processes at once (none lost), links, a store inside a
  store, and `dump` piped into `load`.
- Text: keywords as names, a byte order mark, CR LF, `#` and joiners in a text, files that are empty
  or aren't UTF-8, the least number, and odd names after `--spare`.
- Size: 300,000 calls on a million records, a cycle of 200,000 sessions, 200 templates of 30 steps,
  one of 1,500 steps under a total, and totals of a whole table.

### Bugs
**1. `--spare` touches the spared table, and says that it had to, when another read of the listed
cycle would do.** Run `check` on this with `--spare config`:

    template sell(item)
      read s = stock[item]
      read p = config["price", item]
      write last[item] = p * s
    end
    template reprice(item)
      touch s = stock[item]
      read c = config["cost"]
      write config["price", item] = c * 2
    end
    template deliver(item, n, c)
      write stock[item] = n
      write last[item] = 0
      write config["cost"] = c
    end

- *Right answer:* `sell` touches `stock[item]` (line 2), and `config` is left alone, as the ticket
  and README.md promise wherever other tables will do. With that touch made by hand, `check` says
  "No dangerous cycles." NOTES.md excepts "a read that's in no dangerous cycle", but `check` itself
  lists this one in C1: "deliver writes stock[item] (line 12), which sell reads (line 2)".
- *What it did:* `reprice touches config["cost"] (line 8)`, with the untrue warning "the cycles
  can't all be broken at other tables". So `reprice("bolt")` loses to an overlapping
  `reprice("nut")`. With the touch on line 2, both commit.

**2. A day's calls take minutes if each one counts a large table.** Load `sale[0] = 3` to
`sale[99999] = 3`, which is ten days at the ticket's 10,000 calls a day. Then `run` 10,000 lines of
`a run sell(3)`, with a script that numbers each sale:

    template sell(p)
      read n = count sale[*]
      write sale[n] = p
    end

- *Right answer:* the same records, in seconds. No calls overlap, and each changes the count by one.
  With the number kept in a record, the same day takes 0.06 s. No ticket sets a time for this case,
  but it's an ordinary use of `count`.
- *What it did:* it took 390 s. From an empty store, 5,000, 10,000 and 20,000 calls took 2.6, 11 and
  52 s.

### For the owner to decide
README.md or NOTES.md names each of these gaps. Each was tried, and could hurt.
- **May a read outside the cycles be touched, to spare a table or a script that only reads?** Here,
  touching the two reads of `catalog` leaves no dangerous cycle:

      template set_price(item, p)
        read known = catalog[item]
        write price[item] = p
      end
      template sell(item, id)
        read known = catalog[item]
        read p = price[item]
        write sale[id] = p
      end
      template takings()
        read all = sum sale[*]
      end

  Yet with `--spare price`, `takings` touches `sale[*]`, which clashes with every sale, and there's
  no warning. The ticket allows that "only if touching the other scripts' unspared reads won't do".
  Add `--spare sale`, and `price` is touched, with bug 1's untrue warning. Of the 4,096 random sets
  in which a spared table was touched, touching other tables' reads would have done in 438.
- **Should `run` refuse when it can't spare a table?** It warns, runs, saves and exits with 0, so a
  calling script can't tell by the exit code. This is the open question in NOTES.md.
- **A file of yours named `log-2` in a new store's folder is overwritten** without a warning, once
  the log is compacted. Loading one record 110 times did it.
- **Overlapping totals take memory by the square of their number.** 10,000 open sessions that count
  a table, while 10,000 others write in it, took 3.4 GB.

Putting back an old `head` still drops the later commits without a warning. You've settled that one.

## 2027-01-08, a second review, at 51258f0
Two more bugs, both in the store's files. The first loses data, but only with hard links. The code
hasn't changed since the review above, so its two bugs still stand.

### What was tried
- 38,000 random sets of templates and schedules, for what the last review didn't list. `check`'s
  graph and cycles matched a model that tries real keys. Each loser was told its earliest clash,
  each line of "No one-at-a-time order fits" was true, and with the repairs no printed order put a
  call ahead of one that had committed before it began.
- On those sets, `check`, `repair` and `compare` printed just what the builds from before `--spare`
  and (for sets without totals) from before totals did, on a store that the oldest had made.
- 100,000 random expressions matched a model. 205,000 garbled input files caused no panic, and
  `repair` kept every other byte of those that it took.
- 444 runs that were killed, or given a disk error, at one system call after another, while adding
  to a log and while compacting it. None was half saved, each message was true, and the next worked.
- Stores with permissions set, hard links, names that aren't UTF-8, and closed or full outputs.
  Copying a store, and replacing it, while it's in use. Saving while others keep reading.
- Size: 100,000 retries on one record, 1,000 templates on one table, a million calls of 1,000
  templates, totals of an emptied table, and a text, a key and a sum of a million parts or more.

### Bugs
**1. Saving in a hard-linked copy of a store destroys the original.** `cp -al` makes such a copy, as
do backup tools that link unchanged files:

    unskew load data examples/bank.records
    cp -al data trial
    echo 'checking["bob"] = 500' > bob
    unskew load data bob
    unskew run trial examples/bank.templates examples/bank.sessions
    unskew dump data

- *Right answer:* Ann's two records and Bob's 500. His was reported as saved, and no later command
  was asked to change `data`. README.md says to copy a store as a whole folder, and until the `run`
  the two act as separate stores. Refusing the `run` would do too.
- *What it did:* the `run` exits with 0 and no warning. Then `dump` says "data/log-1 is damaged or
  missing", and exits with 3. Bob's record is gone from the disk, and the rest can't be read from
  `data`. A `run` of an empty file of sessions does the same.

**2. Records that were made private become readable by everyone.** With the usual umask of 022:

    unskew load data examples/bank.records
    chmod 600 data/*
    for n in $(seq 52); do unskew load data examples/bank.records; done
    ls -l data

- *Right answer:* both files are still `-rw-------`. Nobody asked to share the records, and `head`
  does keep its permissions through every save.
- *What it did:* the first 51 saves keep them. The 52nd, without a warning, leaves every record in
  `log-2`, which is `-rw-r--r--`. Closing the folder itself, by `chmod 700 data`, avoids the harm.

### For the owner to decide
- **Should a save notice that its store was restored meanwhile?** During a `run` of a million calls,
  `cp backup/* data/` put back an older backup. The run reported every commit and exited with 0, and
  the store was then refused as damaged. README.md doesn't say to wait until no command is running.
- **Should a total that's never called cost anything?** On a table of a million records, one plain
  read takes 0.2 s. If the file also has totals of that table with their stars in 15 different
  arrangements, it takes 19 s and 3.4 GB, though none is called. README.md only says that the
  command indexes the table.
- **May an order swap one session's own calls?** With `--unrepaired`, let `b` begin a script that
  copies `x[]` to `y[]`. Then `a` runs one that writes `x[]` and one that reads `y[]`, and `b`
  commits. It prints "Same as one at a time: a.2, b, a", and exits with 0. That meets NOTES.md, but
  `a` could never have made its calls in that order.
