# Reviews

## 2027-01-08, at b4951a4
Two bugs. Neither gives a wrong value, loses a commit or lets an unsafe run through.

### What was tried
- 37,000 random sets of templates, with totals, `when`, removals, hand-written touches, keys from
  reads, `--spare`, `--retry` and `--unrepaired`, through all six commands. An independent model
  agreed on who commits, what they show and what's saved, and replayed each printed order. `check`,
  `repair`, `run` and `compare` chose the same touches, and none was needless. Sparing untouched
  tables changed nothing, nor did reordering or repeating the names.
- Stores: `head` and the log cut short and changed at every byte (all refused), 21 loads killed part
  way (none half saved), 480 runs by eight processes at once (none lost), links, a store inside a
  store, and `dump` piped into `load`.
- Text: keywords as names, a byte order mark, CR LF, `#` and joiners in a text, files that are empty
  or aren't UTF-8, the least number, and odd names after `--spare`.
- Size: 300,000 calls on a million records, a cycle of 200,000 sessions, 200 templates of 30 steps,
  one of 1,500 steps under a total, and totals of a whole table.

### Bugs
**1. `--spare` touches the spared table, and says that it had to, when another read of the listed
cycle would do.** Run `check` on this with `--spare config`:

    template sell(item)
      read s = stock[item]
      read p = config["price", item]
      write last[item] = p * s
    end
    template reprice(item)
      touch s = stock[item]
      read c = config["cost"]
      write config["price", item] = c * 2
    end
    template deliver(item, n, c)
      write stock[item] = n
      write last[item] = 0
      write config["cost"] = c
    end

- *Right answer:* `sell` touches `stock[item]` (line 2), and `config` is left alone, as the ticket
  and README.md promise wherever other tables will do. With that touch made by hand, `check` says
  "No dangerous cycles." NOTES.md excepts "a read that's in no dangerous cycle", but `check` itself
  lists this one in C1: "deliver writes stock[item] (line 12), which sell reads (line 2)".
- *What it did:* `reprice touches config["cost"] (line 8)`, with the untrue warning "the cycles
  can't all be broken at other tables". So `reprice("bolt")` loses to an overlapping
  `reprice("nut")`. With the touch on line 2, both commit.

**2. A day's calls take minutes if each one counts a large table.** Load `sale[0] = 3` to
`sale[99999] = 3`, which is ten days at the ticket's 10,000 calls a day. Then `run` 10,000 lines of
`a run sell(3)`, with a script that numbers each sale:

    template sell(p)
      read n = count sale[*]
      write sale[n] = p
    end

- *Right answer:* the same records, in seconds. No calls overlap, and each changes the count by one.
  With the number kept in a record, the same day takes 0.06 s. No ticket sets a time for this case,
  but it's an ordinary use of `count`.
- *What it did:* it took 390 s. From an empty store, 5,000, 10,000 and 20,000 calls took 2.6, 11 and
  52 s.

### For the owner to decide
README.md or NOTES.md names each of these gaps. Each was tried, and could hurt.
- **May a read outside the cycles be touched, to spare a table or a script that only reads?** Here,
  touching the two reads of `catalog` leaves no dangerous cycle:

      template set_price(item, p)
        read known = catalog[item]
        write price[item] = p
      end
      template sell(item, id)
        read known = catalog[item]
        read p = price[item]
        write sale[id] = p
      end
      template takings()
        read all = sum sale[*]
      end

  Yet with `--spare price`, `takings` touches `sale[*]`, which clashes with every sale, and there's
  no warning. The ticket allows that "only if touching the other scripts' unspared reads won't do".
  Add `--spare sale`, and `price` is touched, with bug 1's untrue warning. Of the 4,096 random sets
  in which a spared table was touched, touching other tables' reads would have done in 438.
- **Should `run` refuse when it can't spare a table?** It warns, runs, saves and exits with 0, so a
  calling script can't tell by the exit code. This is the open question in NOTES.md.
- **A file of yours named `log-2` in a new store's folder is overwritten** without a warning, once
  the log is compacted. Loading one record 110 times did it.
- **Overlapping totals take memory by the square of their number.** 10,000 open sessions that count
  a table, while 10,000 others write in it, took 3.4 GB.

Putting back an old `head` still drops the later commits without a warning. You've settled that one.
