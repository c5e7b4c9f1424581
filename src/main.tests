// Runs the real main on a simulated machine. This file has the helpers for that and the tests of a
// meter on one tariff. The others are in commands/, by subject.
import server/scenarios { CommandResult, main_host, read_file, run_command, write_file }
import ./samples { gentle, lifeline, plus }

// Runs a test's commands on a machine that has the example tariffs. The lifeline one is "t".
pub fn with_tariffs(scene: fn()) {
  files: [(Str, [u8]); 3] = [("t", lifeline), ("plus", plus), ("gentle", gentle)]
  scenarios.run(main, autostart: false, files: files, scene)
}

// The same, once the meter "m" has been opened.
pub fn with_meter(scene: fn()) {
  with_tariffs(() => {
    expect printed("open m t --on 2020-03-01 --debt Arrears=500") == """
      Opened on 2020-03-01, on the tariff Home Lifeline.
      Still owed for Arrears: 500.00
      Still owed for Service charge: 3.20
      Still owed for Network charge: 45.00

      """
    scene()
  })
}

// What a command prints. It has to succeed.
pub fn printed(arguments: Str) -> Text {
  outcome = run_command(arguments)
  expect (outcome.exit_code, outcome.stderr) == (0, "")
  outcome.stdout
}

// The command has to print just this message, and leave every file as it was.
pub fn expect_refusal(arguments: Str, message: Str, exit_code: u8 = 1) {
  before = all_files()
  expect run_command(arguments) == CommandResult { exit_code, stderr: "tariff: {message}\n" }
  expect all_files() == before
}

fn all_files() -> Map<Text, List<u8>> { main_host().edit_disk(disk => disk.files) }

test "each run carries on from the one before" with scenarios {
  with_meter(() => {
    expect printed("buy m 200 --on 2020-03-01").contains("\nUnits: 104.9 kWh\n")
    second = printed("buy m 300 --on 2020-03-01")
    expect second.starts_with("Home Lifeline: purchase 2 on 2020-03-01\n")
    expect second.contains("\nUnits: 113.6 kWh\n")
  })
}

test "editing a tariff's file doesn't change the meters that are on it" with scenarios {
  with_meter(() => {
    write_file("t", lifeline.replace("1.852", "9"))
    expect printed("buy m 200 --on 2020-03-01").contains("\nUnits: 104.9 kWh\n")
  })
}

test "the date is today's in the local time zone, unless it's given" with scenarios {
  with_tariffs(() => {
    for (setting, offset) in [("EAST-14", 14h), ("WEST+12", -12h)] {
      date = time.date(Clock.now() + offset)
      expect printed("TZ={setting} open {setting} t").starts_with("Opened on {date},")
      expect printed("TZ={setting} buy {setting} 1")
        .starts_with("Home Lifeline: purchase 1 on {date}\n")
    }
  })
}

test "a refused purchase changes nothing" with scenarios {
  with_meter(() => {
    expect_refusal("buy m 1.005", "\"1.005\" isn't {amounts.cents_wanted}")
    expect_refusal("buy m -5", "\"-5\" isn't {amounts.cents_wanted}")
    expect_refusal("buy m 5 --on 2020-02-29", "this meter's history already runs to 2020-03-01")
    expect_refusal(
      "buy m 5 --on 9999-01-01",
      "a purchase can't be dated after today, {time.date(Clock.now())}",
    )
    expect_refusal("buy x 5", `"x": no such file or folder`, 2)

    write_file("m", (read_file("m") else panic("it was opened")).replace("2020-03-01", "soon"))
    expect_refusal(
      "buy m 5",
      `m isn't a sound meter file: "opened": must be a date, such as 2026-01-02`,
    )
  })
}

test "1.500 isn't taken for 1.50, since it may mean 1500" with scenarios {
  with_meter(() => {
    complaint = "\"1.500\" isn't {amounts.cents_wanted}"
    expect_refusal("buy m 1.500", complaint)
    expect_refusal("open n t --debt Arrears=1.500", complaint)

    write_file("t", lifeline.replace("45.00", "1.500"))
    expect_refusal(each("check t", "open n t"), "t:8: expected {amounts.cents_wanted}")
  })
}

test "a charge isn't lost in the comment above it, when that ends in a lone CR" with scenarios {
  with_tariffs(() => {
    write_file("t", lifeline.replace("payment\ncharge", "payment  # Agreed in May.\rcharge"))
    expect_refusal(each("check t", "open n t"), "t:6: a line has to end with LF or CR LF")
  })
}

test "a no-break space doesn't let a charge in twice, or without a name" with scenarios {
  with_tariffs(() => {
    (name, complaint) = each(
      ("Network charge\u{a0}", `there's already a clause named "Network charge"`),
      ("\u{a0}", "a name can't be blank"),
    )
    write_file("t", "{lifeline}charge \"{name}\" 45.00 a month\n")
    expect_refusal(each("check t", "open n t"), "t:15: {complaint}")
  })
}

test "a refused opening makes no file, and never replaces one" with scenarios {
  with_meter(() => {
    write_file("bad", "tariff \"T\"\nunit 1 MWh\n")
    expect_refusal("open m t", `"m": it already exists`, 2)
    expect_refusal("open n bad", `bad:2: expected "kWh"`)
    expect_refusal("open n t --debt Loan=5", `the tariff has no debt named "Loan"`)
    expect_refusal("open n t --debt 5", "--debt takes NAME=AMOUNT")
    expect_refusal(
      "open n t --debt Arrears=5 --debt Arrears=6",
      `the debt "Arrears" is given twice`,
    )
    expect read_file("n") is none
  })
}

test "a quote is the receipt that the purchase would get, and records nothing" with scenarios {
  with_meter(() => {
    before = read_file("m")
    quoted = printed("quote m 200 --on 2020-04-09")
    expect read_file("m") == before
    expect quoted.replace("quote", "purchase 1") == printed("buy m 200 --on 2020-04-09")
  })
}

test "a price buys its units, and a cent less doesn't" with scenarios {
  with_meter(() => {
    // 50 kWh at 1.852 and the charges come to 140.80, which is what 187.73 leaves after 25%.
    expect printed("price m 100 --on 2020-03-01")
      == "The least payment that buys 100.0 kWh is 187.73.\n\n"
        + printed("quote m 187.73 --on 2020-03-01")
    expect printed("quote m 187.73 --on 2020-03-01").contains("\nUnits: 100.0 kWh\n")
    expect printed("quote m 187.72 --on 2020-03-01").contains("\nUnits: 99.9 kWh\n")
  })
}

test "a price is for whole meter units, and has to be payable" with scenarios {
  with_meter(() => {
    expect printed("price m 0.01").starts_with("The least payment that buys 0.1 kWh is 0.00.")
    expect_refusal("price m 1000000000", "1000000000.0 kWh would cost more than 1000000000.00")
    expect_refusal("price m lots", "\"lots\" isn't {amounts.kwh_wanted}")
  })
}

test "check shows a new customer's curve, or the tariff's first mistake" with scenarios {
  with_tariffs(() => {
    expect printed("check t") == """
      Home Lifeline is valid. On the first day of a meter with no debt:

       Paying       buys  and further money goes to
         0.00   50.0 kWh  Service charge
         3.20   50.0 kWh  Network charge
        48.20   50.0 kWh  Block 1 at 1.852
       326.00  200.0 kWh  Block 2 at 2.641
      1382.40  600.0 kWh  Block 3 at 3.10

      """
    write_file("empty", "")
    expect_refusal("check empty", `empty: the tariff needs its name, such as: tariff "Home"`)
  })
}

test "check leaves a tariff's debts out of a new customer's curve" with scenarios {
  with_tariffs(() => {
    expect printed("check plus") == """
      Home Plus is valid. On the first day of a meter with no debt:

      Paying       buys  and further money goes to
        0.00   60.0 kWh  Service charge
        3.50   60.0 kWh  Access charge
       53.50   60.0 kWh  Block 1 at 2.10
      242.50  150.0 kWh  Block 2 at 2.95

      """
  })
}

test "a meter's curve starts from where its month has got to" with scenarios {
  with_meter(() => {
    _ = printed("buy m 1000 --on 2020-03-01")
    expect printed("curve m --on 2020-03-02") == """
      Home Lifeline on 2020-03-02:

       Paying       buys  and further money goes to
         0.00    0.0 kWh  25% Arrears, then Service charge
         4.26    0.0 kWh  25% Arrears, then Block 2 at 2.641
       847.46  239.5 kWh  25% Arrears, then Block 3 at 3.10
      1000.00  276.4 kWh  Block 3 at 3.10

      """
  })
}

test "old purchases are listed, and their receipts never change" with scenarios {
  with_meter(() => {
    expect_refusal("receipt m", "this meter has no purchases yet")
    first = printed("buy m 200 --on 2020-03-01")
    second = printed("buy m 1000 --on 2020-04-02")
    expect printed("receipt m 1") == first
    expect printed("receipt m") == second
    expect_refusal("receipt m 0", "this meter's purchases are numbered 1 to 2")
    expect_refusal("receipt m 3", "this meter's purchases are numbered 1 to 2")
    expect printed("history m") == """
      Home Lifeline, opened on 2020-03-01

      Purchase  Date           Paid      Units
             1  2020-03-01   200.00  104.9 kWh
             2  2020-04-02  1000.00  323.0 kWh

      """
  })
}

// The numbers of the two purchases that an explanation compares.
fn compared(arguments: Str) -> List<Text> {
  printed(arguments).lines()[..2].map(line => "{line.words().get(1) else panic("a number")}")
}

test "why compares a purchase with the one before, unless it's told another" with scenarios {
  with_meter(() => {
    _ = printed("buy m 200 --on 2020-03-01")
    expect_refusal("why m", "purchase 1 has none before it to compare with")
    _ = printed("buy m 200 --on 2020-03-08")
    _ = printed("buy m 200 --on 2020-03-15")
    expect compared("why m") == ["2", "3"]
    expect compared("why m 2") == ["1", "2"]
    expect compared("why m --against 1") == ["1", "3"]
    expect_refusal("why m --against 4", "this meter's purchases are numbered 1 to 3")
  })
}
