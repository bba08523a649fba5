// `--spare`, in each of the commands that take it.
import server/scenarios { CommandResult, run_command, write_file }
import ../main { Setup, bank, failure, ledgers, unrepaired_race, with_store }

const shop_records: Str = embed "../../examples/shop.records"
const shop_templates: Str = embed "../../examples/shop.templates"
const shop_sessions: Str = embed "../../examples/shop.sessions"

const shop = Setup {
  records: shop_records + "limit[\"ann\"] = 100\nlimit[\"bob\"] = 100\nledger[\"ann\", 1] = 40\n",
  files: [("shop.templates", shop_templates), ("day.sessions", shop_sessions)],
}

test "check --spare moves the repairs, and keeps the graph and the cycles" with scenarios {
  with_store(shop, () => {
    stdout = """
      Possible conflicts:
        set_price  -> set_price  write-write          price
        set_price  -> set_vat    read-write, exposed  config
        set_price  -> sell       write-read           price
        set_price  -> report     write-read           price
        set_vat    -> set_price  write-read           config
        set_vat    -> set_vat    write-write          config
        set_vat    -> sell       write-read           config
        sell       -> set_price  read-write, exposed  price
        sell       -> set_vat    read-write, exposed  config
        sell       -> sell       read-write, covered  stock
        sell       -> sell       write-read           stock
        sell       -> sell       write-write          stock, sale
        sell       -> restock    read-write, covered  stock
        sell       -> restock    write-read           stock
        sell       -> restock    write-write          stock
        sell       -> report     write-read           stock
        restock    -> sell       read-write, exposed  stock
        restock    -> sell       write-read           stock
        restock    -> sell       write-write          stock
        restock    -> restock    read-write, exposed  stock
        restock    -> restock    write-read           stock
        restock    -> restock    write-write          stock
        restock    -> report     write-read           stock
        report     -> set_price  read-write, exposed  price
        report     -> sell       read-write, exposed  stock
        report     -> restock    read-write, exposed  stock

      Dangerous cycles:
        C1: sell -> set_price -> set_vat -> sell
          sell reads price[item] (line 9), which set_price overwrites (line 3)
          set_price reads config["vat"] (line 2), which set_vat overwrites (line 6)
          set_vat writes config["vat"] (line 6), which sell reads (line 11)
        C2: restock -> sell -> set_vat -> sell -> restock
          restock reads stock[item] (line 17), which sell overwrites (line 13)
          sell reads config["vat"] (line 11), which set_vat overwrites (line 6)
          set_vat writes config["vat"] (line 6), which sell reads (line 11)
          sell writes stock[item] (line 13), which restock reads (line 17)
        C3: report -> set_price -> set_vat -> set_price -> report
          report reads price[item] (line 21), which set_price overwrites (line 3)
          set_price reads config["vat"] (line 2), which set_vat overwrites (line 6)
          set_vat writes config["vat"] (line 6), which set_price reads (line 2)
          set_price writes price[item] (line 3), which report reads (line 21)
        C4: report -> sell -> set_price -> report
          report reads stock[item] (line 22), which sell overwrites (line 13)
          sell reads price[item] (line 9), which set_price overwrites (line 3)
          set_price writes price[item] (line 3), which report reads (line 21)

      Repairs:
        sell touches price[item] (line 9), to break C1: sell -> set_price -> set_vat -> sell
        restock touches stock[item] (line 17), to break C2: restock -> sell -> set_vat -> sell -> restock
        report touches price[item] (line 21), to break C3: report -> set_price -> set_vat -> set_price -> report

      """
    expect run_command("check shop.templates --spare config")
      == CommandResult { exit_code: 1, stdout }
    expect run_command("check shop.templates").stdout.starts_with(stdout.cut_text("Repairs:").0)
  })
}

test "run --spare lets two sales overlap, and saves them" with scenarios {
  with_store(shop, () => {
    stdout = """
      Repairs:
        sell touches price[item] (line 9), to break C1: sell -> set_price -> set_vat -> sell
        restock touches stock[item] (line 17), to break C2: restock -> sell -> set_vat -> sell -> restock
        report touches price[item] (line 21), to break C3: report -> set_price -> set_vat -> set_price -> report
      Sessions:
        a  begin sell("nut", 2, 1)
        b  begin sell("bolt", 1, 2)
        c  begin set_price("nut", 10)
        a  touch price["nut"] = 3
        a  read stock["nut"] = 10
        a  read config["vat"] = 20
        a  requirement met
        a  write stock["nut"] = 8
        a  write sale[1] = 6
        a  committed
        b  touch price["bolt"] = 5
        b  read stock["bolt"] = 10
        b  read config["vat"] = 20
        b  requirement met
        b  write stock["bolt"] = 9
        b  write sale[2] = 5
        b  committed
        c  read config["vat"] = 20
        c  write price["nut"] = 12
        c  rolled back: another session wrote price["nut"] first
        c  begin set_price("nut", 10)
        c  read config["vat"] = 20
        c  write price["nut"] = 12
        c  committed
      Changed records:
        price["nut"] = 12
        sale[1] = 6
        sale[2] = 5
        stock["bolt"] = 9
        stock["nut"] = 8
      Same as one at a time: a, b, c

      """
    expect run_command("run db shop.templates day.sessions --spare config --retry")
      == CommandResult { stdout }

    saved = """
      config["vat"] = 20
      ledger["ann", 1] = 40
      limit["ann"] = 100
      limit["bob"] = 100
      price["bolt"] = 5
      price["nut"] = 12
      sale[1] = 6
      sale[2] = 5
      stock["bolt"] = 9
      stock["nut"] = 8

      """
    expect run_command("dump db") == CommandResult { stdout: saved }
  })
}

const limits = """
  template spend(who, n, amount)
    read limit = limit[who]
    require amount <= limit
    write ledger[who, n] = amount
  end
  template review(who)
    read all = sum ledger[*, *]
    write limit[who] = 1000 - all
  end

  """

test "compare --spare leaves a total as it is" with scenarios {
  with_store(shop, () => {
    schedule = """
      r begin review("ann")
      a begin spend("ann", 2, 70)
      b begin spend("bob", 1, 5)
      r commit
      a commit
      b commit

      """
    write_file("ledger.templates", limits)
    write_file("ledger.sessions", schedule)
    stdout = """
      == Without the repairs ==
      Sessions:
        r  begin review("ann")
        a  begin spend("ann", 2, 70)
        b  begin spend("bob", 1, 5)
        r  read sum ledger[*, *] = 40
        r  write limit["ann"] = 960
        r  committed
        a  read limit["ann"] = 100
        a  requirement met
        a  write ledger["ann", 2] = 70
        a  committed
        b  read limit["bob"] = 100
        b  requirement met
        b  write ledger["bob", 1] = 5
        b  committed
      Changed records:
        ledger["ann", 2] = 70
        ledger["bob", 1] = 5
        limit["ann"] = 960
      No one-at-a-time order fits these reads and writes:
        r read ledger["ann", 2] before a overwrote it
        a read limit["ann"] before r overwrote it

      == With the repairs ==
      Repairs:
        spend touches limit[who] (line 2), to break C1: spend -> review -> spend
      Sessions:
        r  begin review("ann")
        a  begin spend("ann", 2, 70)
        b  begin spend("bob", 1, 5)
        r  read sum ledger[*, *] = 40
        r  write limit["ann"] = 960
        r  committed
        a  touch limit["ann"] = 100
        a  requirement met
        a  write ledger["ann", 2] = 70
        a  rolled back: another session wrote limit["ann"] first
        b  touch limit["bob"] = 100
        b  requirement met
        b  write ledger["bob", 1] = 5
        b  committed
      Changed records:
        ledger["bob", 1] = 5
        limit["ann"] = 960
      Same as one at a time: r, b

      """
    expect run_command("compare db ledger.templates ledger.sessions --spare ledger")
      == CommandResult { stdout }
  })
}

test "several tables can be spared, in any order, and their own touches stay" with scenarios {
  with_store(shop, () => {
    scripts = """
      template pay(who, amount)
        read c = checking[who]
        read s = savings[who]
        require c + s >= amount
        write checking[who] = c - amount
      end
      template draw(who, amount)
        read c = checking[who]
        read s = savings[who]
        require c + s >= amount
        write savings[who] = s - amount
      end
      template statement(who)
        read c = checking[who]
        read s = savings[who]
        show c + s
      end
      template hold(who)
        touch c = checking[who]
      end

      """
    write_file("bank.templates", scripts + limits)
    stdout = """
      template pay(who, amount)
        read c = checking[who]
        # Was a read. This breaks the cycle C1: pay -> draw -> pay
        touch s = savings[who]
        require c + s >= amount
        write checking[who] = c - amount
      end
      template draw(who, amount)
        read c = checking[who]
        read s = savings[who]
        require c + s >= amount
        write savings[who] = s - amount
      end
      template statement(who)
        read c = checking[who]
        read s = savings[who]
        show c + s
      end
      template hold(who)
        touch c = checking[who]
      end
      template spend(who, n, amount)
        # Was a read. This breaks the cycle C4: spend -> review -> spend
        touch limit = limit[who]
        require amount <= limit
        write ledger[who, n] = amount
      end
      template review(who)
        read all = sum ledger[*, *]
        write limit[who] = 1000 - all
      end

      """
    options =
      each("--spare ledger --spare checking --spare ledger", "--spare checking --spare ledger")
    expect run_command("repair bank.templates {options}") == CommandResult { stdout }
  })
}

test "sparing tables that wouldn't have been touched changes nothing" with scenarios {
  with_store(shop, () => {
    stdout = """
      template set_price(item, p)
        # Was a read. This breaks the cycle C1: sell -> set_price -> set_vat -> sell
        touch vat = config["vat"]
        write price[item] = p + p * vat / 100
      end
      template set_vat(v)
        write config["vat"] = v
      end
      template sell(item, n, id)
        read p = price[item]
        read s = stock[item]
        # Was a read. This breaks the cycle C2: restock -> sell -> set_vat -> sell -> restock
        touch vat = config["vat"]
        require s >= n
        write stock[item] = s - n
        write sale[id] = p * n
      end
      template restock(item, n)
        # Was a read. This breaks the cycle C2: restock -> sell -> set_vat -> sell -> restock
        touch s = stock[item]
        write stock[item] = s + n when n > 0
      end
      template report(item)
        read p = price[item]
        read s = stock[item]
        show p * s
      end

      """
    expect run_command("repair shop.templates --spare price --spare sale")
      == CommandResult { stdout }
    expect run_command("repair shop.templates") == CommandResult { stdout }
  })
}

test "sparing a table that no step uses is a mistake, and nothing is saved" with scenarios {
  with_store(shop, () => {
    before = run_command("dump db")
    command = each(
      "check shop.templates",
      "repair shop.templates",
      "run db shop.templates day.sessions",
      "run db shop.templates day.sessions --unrepaired",
      "compare db shop.templates day.sessions",
    )
    expect run_command("{command} --spare confg")
      == failure(2, "--spare: no step uses a table named confg")
    expect run_command("{command} --spare vat --spare config --spare sell --spare vat")
      == failure(2, "--spare: no step uses a table named sell or vat")
    expect run_command("dump db") == before
  })
}

test "with --unrepaired, sparing a table does nothing" with scenarios {
  with_store(bank, () => {
    expect run_command("run db bank race --unrepaired --spare checking")
      == CommandResult { exit_code: 1, stdout: "Sessions:\n{unrepaired_race}" }
  })
}

test "a table that can't be spared is touched all the same, with a warning" with scenarios {
  with_store(ledgers, () => {
    write_file(
      "both",
      `p begin book("saw", 1, "bob")` + "\n" + `q run book("saw", 1, "cy")` + "\np commit\n",
    )
    stderr = "unskew: book touches booked[machine, day, *] (line 2) despite --spare, "
      + "since touching the dangerous reads of unspared tables won't do. "
      + "Touching some other read by hand might.\n"
    for command in [
      "check book.templates",
      "repair book.templates",
      "compare db book.templates both",
    ] {
      expect run_command("{command} --spare booked")
        == CommandResult { ..run_command(command), stderr }
    }

    ran = run_command("run db book.templates both --spare booked")
    expect ran.exit_code == 0 and ran.stderr == stderr
    expect ran.stdout.ends_with("Same as one at a time: q\n")
    expect run_command("run db book.templates both --spare booked --unrepaired").stderr == ""
  })
}

const sales_and_stock = """
  config["cost"] = 4
  sale[0] = 3
  sale[1] = 9
  sale[2] = 9
  stock["bolt"] = 10
  stock["nut"] = 10

  """

const prices = """
  template sell(item)
    read s = stock[item]
    read p = config["price", item]
    write last[item] = p * s
  end
  template reprice(item)
    touch s = stock[item]
    read c = config["cost"]
    write config["price", item] = c * 2
  end
  template deliver(item, n, c)
    write stock[item] = n
    write last[item] = 0
    write config["cost"] = c
  end

  """

const cost_warning = `unskew: reprice touches config["cost"] (line 8) despite --spare, `
  + "since touching the dangerous reads of unspared tables won't do. "
  + "Touching some other read by hand might.\n"

const two_reprices = """
  a begin reprice("nut")
  b begin reprice("bolt")
  a commit
  b commit

  """

const repricing = Setup {
  records: sales_and_stock,
  files: [("prices.templates", prices), ("prices.sessions", two_reprices)],
}

test "the warning of --spare allows that a touch by hand may do, as one does here" with scenarios {
  with_store(repricing, () => {
    stdout = """
      Possible conflicts:
        sell     -> sell     write-write          last
        sell     -> reprice  read-write, exposed  config
        sell     -> deliver  read-write, covered  stock
        sell     -> deliver  write-write          last
        reprice  -> sell     write-read           config
        reprice  -> reprice  write-write          config
        reprice  -> reprice  touch-touch          stock
        reprice  -> deliver  read-write, exposed  config
        reprice  -> deliver  read-write, covered  stock
        deliver  -> sell     write-read           stock
        deliver  -> sell     write-write          last
        deliver  -> reprice  write-read           stock, config
        deliver  -> deliver  write-write          stock, last, config

      Dangerous cycles:
        C1: sell -> reprice -> deliver -> sell
          sell reads config["price", item] (line 3), which reprice overwrites (line 9)
          reprice reads config["cost"] (line 8), which deliver overwrites (line 14)
          deliver writes stock[item] (line 12), which sell reads (line 2)

      Repairs:
        reprice touches config["cost"] (line 8), to break C1: sell -> reprice -> deliver -> sell

      """
    expect run_command("check prices.templates --spare config")
      == CommandResult { exit_code: 1, stdout, stderr: cost_warning }

    by_hand = prices.replace("read s = stock", "touch s = stock")
    write_file("by_hand", by_hand)
    expect run_command("repair by_hand --spare config") == CommandResult { stdout: by_hand }
  })
}

test "run warns of a touch in a spared table, and saves what commits" with scenarios {
  with_store(repricing, () => {
    stdout = """
      Repairs:
        reprice touches config["cost"] (line 8), to break C1: sell -> reprice -> deliver -> sell
      Sessions:
        a  begin reprice("nut")
        b  begin reprice("bolt")
        a  touch stock["nut"] = 10
        a  touch config["cost"] = 4
        a  write config["price", "nut"] = 8
        a  committed
        b  touch stock["bolt"] = 10
        b  touch config["cost"] = 4
        b  write config["price", "bolt"] = 8
        b  rolled back: another session wrote config["cost"] first
      Changed records:
        config["price", "nut"] = 8
      Same as one at a time: a

      """
    expect run_command("run db prices.templates prices.sessions --spare config")
      == CommandResult { stdout, stderr: cost_warning }
    expect run_command("dump db").stdout
      == sales_and_stock.replace("sale[0]", "config[\"price\", \"nut\"] = 8\nsale[0]")
  })
}
