// `count`, `sum`, `min` and `max`, in each of the commands that read templates.
import server/scenarios { CommandResult, run_command, write_file }
import ../main { Setup, failure, ledgers, with_store }

test "a total is of the snapshot, with the session's own writes and removals" with scenarios {
  with_store(ledgers, () => {
    scripts = """
      template statement(who)
        read count = count ledger[who, *]
        read sum = sum ledger[who, *]
        read low = min ledger[who, *]
        read high = max ledger[*, 1]
        show count, sum, low, high
      end
      template amend(who)
        write ledger[who, 1] = none
        write ledger[who, 3] = 5
        read left = sum ledger[who, *]
        read plain = count[]
      end

      """
    write_file("totals.templates", scripts)
    calls = """
      early begin statement("ann")
      fix run amend("ann")
      early commit
      late run statement("cy")

      """
    write_file("totals.sessions", calls)
    stdout = """
      Nothing needs repair.
      Sessions:
        early  begin statement("ann")
        fix    begin amend("ann")
        fix    write ledger["ann", 1] = none
        fix    write ledger["ann", 3] = 5
        fix    read sum ledger["ann", *] = -25
        fix    read count[] = 7
        fix    committed
        early  read count ledger["ann", *] = 2
        early  read sum ledger["ann", *] = 70
        early  read min ledger["ann", *] = -30
        early  read max ledger[*, 1] = 100
        early  show 2, 70, -30, 100
        early  committed
        late   begin statement("cy")
        late   read count ledger["cy", *] = 0
        late   read sum ledger["cy", *] = 0
        late   read min ledger["cy", *] = none
        late   read max ledger[*, 1] = 50
        late   show 0, 0, none, 50
        late   committed
      Changed records:
        ledger["ann", 1] = none
        ledger["ann", 3] = 5
      Same as one at a time: early, fix, late

      """
    expect run_command("run db totals.templates totals.sessions") == CommandResult { stdout }
  })
}

test "two bookings that count one day clash once repaired, and another day's doesn't"
    with scenarios {
  with_store(ledgers, () => {
    calls = """
      bob begin book("lathe", 14, "bob")
      cy begin book("lathe", 14, "cy")
      dan begin book("lathe", 15, "dan")
      bob commit
      cy commit
      dan commit

      """
    write_file("book.sessions", calls)
    stdout = """
      == Without the repairs ==
      Sessions:
        bob  begin book("lathe", 14, "bob")
        cy   begin book("lathe", 14, "cy")
        dan  begin book("lathe", 15, "dan")
        bob  read count booked["lathe", 14, *] = 1
        bob  requirement met
        bob  write booked["lathe", 14, "bob"] = true
        bob  committed
        cy   read count booked["lathe", 14, *] = 1
        cy   requirement met
        cy   write booked["lathe", 14, "cy"] = true
        cy   committed
        dan  read count booked["lathe", 15, *] = 0
        dan  requirement met
        dan  write booked["lathe", 15, "dan"] = true
        dan  committed
      Changed records:
        booked["lathe", 14, "bob"] = true
        booked["lathe", 14, "cy"] = true
        booked["lathe", 15, "dan"] = true
      No one-at-a-time order fits these reads and writes:
        bob read booked["lathe", 14, "cy"] before cy overwrote it
        cy read booked["lathe", 14, "bob"] before bob overwrote it

      == With the repairs ==
      Repairs:
        book touches booked[machine, day, *] (line 2), to break C1: book -> book -> book
      Sessions:
        bob  begin book("lathe", 14, "bob")
        cy   begin book("lathe", 14, "cy")
        dan  begin book("lathe", 15, "dan")
        bob  touch count booked["lathe", 14, *] = 1
        bob  requirement met
        bob  write booked["lathe", 14, "bob"] = true
        bob  committed
        cy   touch count booked["lathe", 14, *] = 1
        cy   requirement met
        cy   write booked["lathe", 14, "cy"] = true
        cy   rolled back: another session wrote booked["lathe", 14, *] first
        dan  touch count booked["lathe", 15, *] = 0
        dan  requirement met
        dan  write booked["lathe", 15, "dan"] = true
        dan  committed
      Changed records:
        booked["lathe", 14, "bob"] = true
        booked["lathe", 15, "dan"] = true
      Same as one at a time: bob, dan

      """
    expect run_command("compare db book.templates book.sessions") == CommandResult { stdout }
  })
}

test "a touched total clashes with a write under it, whichever commits first" with scenarios {
  with_store(ledgers, () => {
    write_file("amended", "ledger[\"ann\", 1] = none\nledger[\"ann\", 3] = 5\n")
    expect run_command("load db amended").exit_code == 0
    scripts = """
      template close(who)
        touch total = sum ledger[who, *]
        write closing[who] = total
      end
      template post(who, n, amount)
        write ledger[who, n] = amount
      end

      """
    write_file("close.templates", scripts)
    calls = """
      p begin post("bob", 2, 10)
      q begin post("ann", 4, 1)
      c run close("bob")
      p commit
      d begin close("ann")
      q commit
      d commit

      """
    write_file("close.sessions", calls)
    stdout = """
      Nothing needs repair.
      Sessions:
        p  begin post("bob", 2, 10)
        q  begin post("ann", 4, 1)
        c  begin close("bob")
        c  touch sum ledger["bob", *] = 50
        c  write closing["bob"] = 50
        c  committed
        p  write ledger["bob", 2] = 10
        p  rolled back: another session wrote ledger["bob", 2] first
        p  begin post("bob", 2, 10)
        p  write ledger["bob", 2] = 10
        p  committed
        d  begin close("ann")
        q  write ledger["ann", 4] = 1
        q  committed
        d  touch sum ledger["ann", *] = -25
        d  write closing["ann"] = -25
        d  rolled back: another session wrote ledger["ann", *] first
        d  begin close("ann")
        d  touch sum ledger["ann", *] = -24
        d  write closing["ann"] = -24
        d  committed
      Changed records:
        closing["ann"] = -24
        closing["bob"] = 50
        ledger["ann", 4] = 1
        ledger["bob", 2] = 10
      Same as one at a time: c, p, q, d

      """
    expect run_command("run db close.templates close.sessions --retry") == CommandResult { stdout }
  })
}

test "a total is rolled back for an overflow, a wrong kind of value or none in its key"
    with scenarios {
  with_store(ledgers, () => {
    scripts = """
      template edge(second, third)
        write big[1] = 9223372036854775807
        write big[3] = third
        write big[2] = second
        read total = sum big[*]
      end
      template owed(machine)
        read who = owner[machine]
        read n = count ledger[who, *]
      end

      """
    write_file("edge.templates", scripts)
    calls = """
      a run edge(2, -1)
      b run edge("x", true)
      c run owed("drill")
      d run edge(1, -1)

      """
    write_file("edge.sessions", calls)
    stdout = """
      Nothing needs repair.
      Sessions:
        a  begin edge(2, -1)
        a  write big[1] = 9223372036854775807
        a  write big[3] = -1
        a  write big[2] = 2
        a  rolled back: line 5: 9223372036854775808 doesn't fit in 64 bits
        b  begin edge("x", true)
        b  write big[1] = 9223372036854775807
        b  write big[3] = true
        b  write big[2] = "x"
        b  rolled back: line 5: expected a number, but got "x"
        c  begin owed("drill")
        c  read owner["drill"] = none
        c  rolled back: line 9: ledger[none, *] has none in its key
        d  begin edge(1, -1)
        d  write big[1] = 9223372036854775807
        d  write big[3] = -1
        d  write big[2] = 1
        d  read sum big[*] = 9223372036854775807
        d  committed
      Changed records:
        big[1] = 9223372036854775807
        big[2] = 1
        big[3] = -1
      Same as one at a time: d

      """
    expect run_command("run db edge.templates edge.sessions") == CommandResult { stdout }
  })
}

test "check shows a total by its key alone" with scenarios {
  with_store(ledgers, () => {
    stdout = """
      Possible conflicts:
        book  -> book  read-write, exposed  booked
        book  -> book  write-read           booked
        book  -> book  write-write          booked

      Dangerous cycles:
        C1: book -> book -> book
          book reads booked[machine, day, *] (line 2), which another book overwrites (line 4)
          book reads booked[machine, day, *] (line 2), which another book overwrites (line 4)

      Repairs:
        book touches booked[machine, day, *] (line 2), to break C1: book -> book -> book

      """
    expect run_command("check book.templates") == CommandResult { exit_code: 1, stdout }
  })
}

test "repair touches a total only where it's needed" with scenarios {
  with_store(ledgers, () => {
    scripts = """
      template withdraw(who, n, amount)
        read left = sum ledger[who, *]
        require left >= amount
        write ledger[who, n] = 0 - amount
      end
      template issue(part, n)
        read stock = sum moves[part, *]
        require stock > 0
        write last[part] = n
        write moves[part, n] = -1
      end
      template stocktake()
        read all = sum moves[*, *]
        show all
      end

      """
    write_file("shop.templates", scripts)
    stdout = """
      template withdraw(who, n, amount)
        # Was a read. This breaks the cycle C1: withdraw -> withdraw -> withdraw
        touch left = sum ledger[who, *]
        require left >= amount
        write ledger[who, n] = 0 - amount
      end
      template issue(part, n)
        read stock = sum moves[part, *]
        require stock > 0
        write last[part] = n
        write moves[part, n] = -1
      end
      template stocktake()
        read all = sum moves[*, *]
        show all
      end

      """
    expect run_command("repair shop.templates") == CommandResult { stdout }
  })
}

test "a star in a write is a mistake" with scenarios {
  with_store(ledgers, () => {
    scripts = """
      template clear(who)
        read n = count ledger[who, *]
        write ledger[who, *] = none
      end

      """
    write_file("bad.templates", scripts)
    expect run_command("check bad.templates")
      == failure(2, "bad.templates:3:21: only a total's key can have a * in it")
  })
}

const sales_templates = """
  template sell(p)
    read n = count sale[*]
    write sale[n] = p
  end
  template put(id, v)
    write sale[id] = v
  end
  template report()
    read a = count sale[*]
    read b = sum sale[*]
    read c = min sale[*]
    read d = max sale[*]
  end
  template amend(id, v)
    write sale[id] = v
    read a = count sale[*]
    read b = sum sale[*]
    read c = min sale[*]
    read d = max sale[*]
  end

  """

const cost = "config[\"cost\"] = 4\nconfig[\"price\", \"nut\"] = 8\n"
const stock = "stock[\"bolt\"] = 10\nstock[\"nut\"] = 10\n"

// These sales, by number and amount, between the records of other tables.
fn sales_records(amounts: [(Int, Int)]) -> Text {
  cost + amounts.map(((number, amount)) => "sale[{number}] = {amount}\n").join("") + stock
}

fn sales(amounts: [(Int, Int)]) -> Setup {
  Setup { records: sales_records(amounts), files: [("sales.templates", sales_templates)] }
}

test "each overlapping session totals the sales of its own snapshot" with scenarios {
  with_store(sales([(0, 3), (1, 9), (2, 9)]), () => {
    calls = """
      old begin report()
      a begin sell(5)
      b begin sell(1)
      a commit
      mid begin report()
      b commit
      c begin sell(100)
      c step
      c step
      c abort
      new run report()
      old commit
      mid commit

      """
    write_file("numbers.sessions", calls)
    stdout = """
      Repairs:
        sell touches sale[*] (line 2), to break C1: sell -> sell -> sell
        amend touches sale[*] (line 19), to break C9: amend -> sell -> amend
      Sessions:
        old  begin report()
        a    begin sell(5)
        b    begin sell(1)
        a    touch count sale[*] = 3
        a    write sale[3] = 5
        a    committed
        mid  begin report()
        b    touch count sale[*] = 3
        b    write sale[3] = 1
        b    rolled back: another session wrote sale[*] first
        b    begin sell(1)
        b    touch count sale[*] = 4
        b    write sale[4] = 1
        b    committed
        c    begin sell(100)
        c    touch count sale[*] = 5
        c    write sale[5] = 100
        c    rolled back: it wasn't asked to commit
        new  begin report()
        new  read count sale[*] = 5
        new  read sum sale[*] = 27
        new  read min sale[*] = 1
        new  read max sale[*] = 9
        new  committed
        old  read count sale[*] = 3
        old  read sum sale[*] = 21
        old  read min sale[*] = 3
        old  read max sale[*] = 9
        old  committed
        mid  read count sale[*] = 4
        mid  read sum sale[*] = 26
        mid  read min sale[*] = 3
        mid  read max sale[*] = 9
        mid  committed
      Changed records:
        sale[3] = 5
        sale[4] = 1
      Same as one at a time: old, a, mid, b, new

      """
    expect run_command("run db sales.templates numbers.sessions --retry")
      == CommandResult { stdout }
    expect run_command("dump db")
      == CommandResult { stdout: sales_records([(0, 3), (1, 9), (2, 9), (3, 5), (4, 1)]) }
  })
}

test "totals follow sales that are changed or removed" with scenarios {
  with_store(sales([(0, 3), (1, 9), (2, 9), (3, 5), (4, 1)]), () => {
    calls = """
      r run report()
      old begin report()
      a run amend(1, none)
      a run amend(2, 4)
      a run amend(3, none)
      old commit
      r run report()

      """
    write_file("removals.sessions", calls)
    stdout = """
      Repairs:
        sell touches sale[*] (line 2), to break C1: sell -> sell -> sell
        amend touches sale[*] (line 19), to break C9: amend -> sell -> amend
      Sessions:
        r    begin report()
        r    read count sale[*] = 5
        r    read sum sale[*] = 27
        r    read min sale[*] = 1
        r    read max sale[*] = 9
        r    committed
        old  begin report()
        a    begin amend(1, none)
        a    write sale[1] = none
        a    read count sale[*] = 4
        a    read sum sale[*] = 18
        a    read min sale[*] = 1
        a    touch max sale[*] = 9
        a    committed
        a.2  begin amend(2, 4)
        a.2  write sale[2] = 4
        a.2  read count sale[*] = 4
        a.2  read sum sale[*] = 13
        a.2  read min sale[*] = 1
        a.2  touch max sale[*] = 5
        a.2  committed
        a.3  begin amend(3, none)
        a.3  write sale[3] = none
        a.3  read count sale[*] = 3
        a.3  read sum sale[*] = 8
        a.3  read min sale[*] = 1
        a.3  touch max sale[*] = 4
        a.3  committed
        old  read count sale[*] = 5
        old  read sum sale[*] = 27
        old  read min sale[*] = 1
        old  read max sale[*] = 9
        old  committed
        r.2  begin report()
        r.2  read count sale[*] = 3
        r.2  read sum sale[*] = 8
        r.2  read min sale[*] = 1
        r.2  read max sale[*] = 4
        r.2  committed
      Changed records:
        sale[1] = none
        sale[2] = 4
        sale[3] = none
      Same as one at a time: r, old, a, a.2, a.3, r.2

      """
    expect run_command("run db sales.templates removals.sessions") == CommandResult { stdout }
    expect run_command("dump db")
      == CommandResult { stdout: sales_records([(0, 3), (2, 4), (4, 1)]) }

    // The removed sales are still in the log, which the next command reads.
    write_file("later.sessions", "r run report()\n")
    expect run_command("run db sales.templates later.sessions").stdout.contains("""
        r  read count sale[*] = 3
        r  read sum sale[*] = 8
        r  read min sale[*] = 1
        r  read max sale[*] = 4

      """)
  })
}

test "a sum is rolled back only while a sale is a text, or makes it overflow" with scenarios {
  with_store(sales([(0, 3), (2, 4), (4, 1)]), () => {
    calls = """
      r run report()
      a run put(7, "void")
      r run report()
      a run put(7, 9223372036854775807)
      r run report()
      a run put(8, -12)
      r run report()
      a run amend(7, none)

      """
    write_file("odd.sessions", calls)
    stdout = """
      Repairs:
        sell touches sale[*] (line 2), to break C1: sell -> sell -> sell
        amend touches sale[*] (line 19), to break C9: amend -> sell -> amend
      Sessions:
        r    begin report()
        r    read count sale[*] = 3
        r    read sum sale[*] = 8
        r    read min sale[*] = 1
        r    read max sale[*] = 4
        r    committed
        a    begin put(7, "void")
        a    write sale[7] = "void"
        a    committed
        r.2  begin report()
        r.2  read count sale[*] = 4
        r.2  rolled back: line 10: expected a number, but got "void"
        a.2  begin put(7, 9223372036854775807)
        a.2  write sale[7] = 9223372036854775807
        a.2  committed
        r.3  begin report()
        r.3  read count sale[*] = 4
        r.3  rolled back: line 10: 9223372036854775815 doesn't fit in 64 bits
        a.3  begin put(8, -12)
        a.3  write sale[8] = -12
        a.3  committed
        r.4  begin report()
        r.4  read count sale[*] = 5
        r.4  read sum sale[*] = 9223372036854775803
        r.4  read min sale[*] = -12
        r.4  read max sale[*] = 9223372036854775807
        r.4  committed
        a.4  begin amend(7, none)
        a.4  write sale[7] = none
        a.4  read count sale[*] = 4
        a.4  read sum sale[*] = -4
        a.4  read min sale[*] = -12
        a.4  touch max sale[*] = 4
        a.4  committed
      Changed records:
        sale[8] = -12
      Same as one at a time: r, a, a.2, a.3, r.4, a.4

      """
    expect run_command("run db sales.templates odd.sessions") == CommandResult { stdout }
    expect run_command("dump db")
      == CommandResult { stdout: sales_records([(0, 3), (2, 4), (4, 1), (8, -12)]) }
  })
}

// The sales from that number up to 39. They're enough for their totals to be kept as tallies.
fn sales_from(first: Int) -> List<(Int, Int)> {
  List.filled_by(40 - first, at => (first + at, first + at + 1))
}

test "totals of many sales follow a least, a greatest and texts that come and go" with scenarios {
  with_store(sales([(0, 2)] + sales_from(1)), () => {
    scripts = """
      template put(id, v)
        write sale[id] = v
      end
      template report()
        read a = count sale[*]
        read b = sum sale[*]
        read c = min sale[*]
        read d = max sale[*]
      end

      """
    write_file("large.templates", scripts)
    calls = """
      old begin report()
      a run put(40, 100)
      r run report()
      a run put(40, none)
      a run put(0, none)
      r run report()
      a run put(1, none)
      a run put(10, "late")
      a run put(9, "void")
      r run report()
      a run put(9, 10)
      r run report()
      a run put(10, 11)
      r run report()
      old commit

      """
    write_file("large.sessions", calls)
    stdout = """
      Nothing needs repair.
      Sessions:
        old  begin report()
        a    begin put(40, 100)
        a    write sale[40] = 100
        a    committed
        r    begin report()
        r    read count sale[*] = 41
        r    read sum sale[*] = 921
        r    read min sale[*] = 2
        r    read max sale[*] = 100
        r    committed
        a.2  begin put(40, none)
        a.2  write sale[40] = none
        a.2  committed
        a.3  begin put(0, none)
        a.3  write sale[0] = none
        a.3  committed
        r.2  begin report()
        r.2  read count sale[*] = 39
        r.2  read sum sale[*] = 819
        r.2  read min sale[*] = 2
        r.2  read max sale[*] = 40
        r.2  committed
        a.4  begin put(1, none)
        a.4  write sale[1] = none
        a.4  committed
        a.5  begin put(10, "late")
        a.5  write sale[10] = "late"
        a.5  committed
        a.6  begin put(9, "void")
        a.6  write sale[9] = "void"
        a.6  committed
        r.3  begin report()
        r.3  read count sale[*] = 38
        r.3  rolled back: line 6: expected a number, but got "void"
        a.7  begin put(9, 10)
        a.7  write sale[9] = 10
        a.7  committed
        r.4  begin report()
        r.4  read count sale[*] = 38
        r.4  rolled back: line 6: expected a number, but got "late"
        a.8  begin put(10, 11)
        a.8  write sale[10] = 11
        a.8  committed
        r.5  begin report()
        r.5  read count sale[*] = 38
        r.5  read sum sale[*] = 817
        r.5  read min sale[*] = 3
        r.5  read max sale[*] = 40
        r.5  committed
        old  read count sale[*] = 40
        old  read sum sale[*] = 821
        old  read min sale[*] = 2
        old  read max sale[*] = 40
        old  committed
      Changed records:
        sale[0] = none
        sale[1] = none
      Same as one at a time: old, a, r, a.2, a.3, r.2, a.4, a.5, a.6, a.7, a.8, r.5

      """
    expect run_command("run db large.templates large.sessions") == CommandResult { stdout }
  })
}

test "unrepaired counts of many sales each see only their own new sale, and so pass a cap"
    with scenarios {
  with_store(sales(sales_from(2)), () => {
    scripts = """
      template sell(id, v)
        write sale[id] = v
        read n = count sale[*]
        require n <= 39
      end

      """
    write_file("cap.templates", scripts)
    calls = """
      a begin sell(50, 7)
      b begin sell(51, 8)
      a commit
      b commit
      c run sell(52, 9)

      """
    write_file("cap.sessions", calls)
    stdout = """
      Sessions:
        a  begin sell(50, 7)
        b  begin sell(51, 8)
        a  write sale[50] = 7
        a  read count sale[*] = 39
        a  requirement met
        a  committed
        b  write sale[51] = 8
        b  read count sale[*] = 39
        b  requirement met
        b  committed
        c  begin sell(52, 9)
        c  write sale[52] = 9
        c  read count sale[*] = 41
        c  rolled back: the requirement on line 4 isn't met
      Changed records:
        sale[50] = 7
        sale[51] = 8
      No one-at-a-time order fits these reads and writes:
        a read sale[51] before b overwrote it
        b read sale[50] before a overwrote it

      """
    expect run_command("run db cap.templates cap.sessions --unrepaired")
      == CommandResult { exit_code: 1, stdout }
  })
}
