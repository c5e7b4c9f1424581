// Commands that run at once, fail partway or meet a file that was edited.
import server/scenarios {
  check_all_or_nothing, check_concurrent, main_host, read_file, start_command, write_file,
}
import ../main { expect_refusal, printed, with_meter, with_tariffs }

test "a file whose old receipt would change is refused by every command" with scenarios {
  with_meter(() => {
    _ = printed("buy m 300 --on 2020-03-01")

    // The payment still buys 145.4 kWh, but with other deductions, change and debt.
    saved = read_file("m") else panic("it was opened")
    write_file("m", saved.replace("50000", "10000").replace("45.00", "44.95"))
    for command in [
      "receipt m", "history m", "why m", "buy m 5", "quote m 5", "price m 5", "curve m",
      "switch m t",
    ] {
      expect_refusal(
        command,
        "m isn't a sound meter file: its terms and purchases no longer give the receipts that were issued",
      )
    }
  })
}

test "a file whose debt was lowered is refused, though its units still match" with scenarios {
  with_tariffs(() => {
    _ = printed("open ann gentle --on 2025-03-01 --debt Arrears=500")
    expect printed("buy ann 100 --on 2025-03-01").contains("\nUnits: 88.7 kWh\n")
    write_file("ann", (read_file("ann") else panic("it was opened")).replace("50000", "10000"))
    expect_refusal(
      "history ann",
      "ann isn't a sound meter file: its terms and purchases no longer give the receipts that were issued",
    )
  })
}

table Concurrent | arguments: Str {
  small_purchase | "buy m 50 --on 2020-03-02"
  large_purchase | "buy m 500 --on 2020-03-02"
  next_month     | "buy m 500 --on 2020-04-01"
  quotation      | "quote m 500 --on 2020-04-01"
  early_switch   | "switch m plus --on 2020-03-02 --debt Arrears=5"
  late_switch    | "switch m t --on 2020-04-01"
  opening        | "open n t --on 2020-03-01"
}

test "two commands at once act as if one ran after the other" (
  first: Concurrent,
  second: Concurrent,
) with scenarios {
  with_meter(() => check_concurrent(first.arguments, second.arguments))
}

test "whatever fails, a purchase is recorded whole or not at all" with scenarios {
  with_meter(() => check_all_or_nothing("buy m 200 --on 2020-03-01"))
}

test "whatever fails, a switch is recorded whole or not at all" with scenarios {
  with_meter(() => {
    _ = printed("switch m t --on 2020-05-01")
    check_all_or_nothing("switch m plus --on 2020-04-01 --debt Arrears=5")
  })
}

test "whatever fails, a meter is opened whole or not at all" with scenarios {
  with_tariffs(() => check_all_or_nothing("open n t --on 2020-03-01"))
}

test "a purchase whose receipt can't be printed says that it was recorded" with scenarios {
  with_meter(() => {
    process = start_command("buy m 200 --on 2020-03-01")
    process.close_output()
    expect process.wait_for_exit(1m) == 3
    expect printed("buy m 1 --on 2020-03-01").starts_with("Home Lifeline: purchase 2 ")
  })
}

test "a purchase that can't be saved gets no receipt, and a warning not to pay twice"
    with scenarios {
  with_meter(() => {
    main_host().edit_disk(disk => disk.free_bytes = 0)
    expect_refusal(
      "buy m 200 --on 2020-03-01",
      `"m": the disk is full. Before you pay again, see if the history has this purchase`,
      2,
    )
  })
}

test "a switch stands if its output is lost, and isn't announced if it can't be saved"
    with scenarios {
  with_meter(() => {
    process = start_command("switch m plus --on 2020-04-01")
    process.close_output()
    expect process.wait_for_exit(1m) == 3
    expect printed("history m").ends_with("From 2020-04-01, on the tariff Home Plus.\n")

    main_host().edit_disk(disk => disk.free_bytes = 0)
    expect_refusal("switch m t", `"m": the disk is full. See if the history has this switch`, 2)
  })
}
