import unicode
import ./samples { lifeline }

test "every kind of clause is read" {
  source = """
    tariff "Home #1"  # A comment.
    unit 0.5 kWh
    debt "Arrears" 12.5% of each payment
    charge "Service" 3.2 a day
    debt "Loan" 15 a month
    debt "Fine" 10 % of the rest
    debt "Fee" 5% of the rest  if  over 40.5  # Small payments are spared.

    free "Basic" 50 kWh a month
    free "Médical" 10 kWh a month
    block "Low" 1.852 per kWh up to 200kWh
    block "High" 3 per kWh  # The rest.
    """
  expected = Tariff {
    name: "Home #1",
    unit: 500,
    deductions: [
      Deduction { name: "Arrears", key: "Arrears", rule: :debt_share(1250, 0) },
      Deduction { name: "Service", key: "Service", rule: :charge(320, :day) },
      Deduction { name: "Loan", key: "Loan", rule: :debt_instalment(1500, :month) },
      Deduction { name: "Fine", key: "Fine", rule: :debt_share(1000, 0) },
      Deduction { name: "Fee", key: "Fee", rule: :debt_share(500, 4050) },
    ],
    tiers: [
      Tier { name: "Basic", price: none, end: 100 },
      Tier { name: "Médical", price: none, end: 120 },
      Tier { name: "Low", price: 1_852_000, end: 400 },
      Tier { name: "High", price: 3_000_000, end: none },
    ],
  }

  text = each(source, "\u{feff}" + source.replace("\n", "\r\n"))
  vet(text)
  expect parse(text) == expected
}

fn complaint(source: Str) -> Text {
  vet(source) catch e { return "{e.line else 0}: {e.message}" }
  _ = parse(source)  // What passes has to be readable later.
  "accepted"
}

// The complaint about these clauses, which start at line 3. A semicolon stands for a new line.
fn about(clauses: Str) -> Text {
  complaint("tariff \"T\"\nunit 1 kWh\n" + clauses.replace(";", "\n"))
}

test "a tariff needs its name, its unit and a price for every unit" {
  expect complaint("") == `0: the tariff needs its name, such as: tariff "Home"`
  expect complaint(`tariff "T"`) == "0: the tariff needs its meter unit, such as: unit 0.1 kWh"
  expect about(each("", `free "A" 1 kWh a month`, `block "A" 1 per kWh up to 5 kWh`))
    == `0: the tariff needs a last block with no "up to"`
  expect about(`tariff "U"`) == "3: the tariff already has a name"
  expect about("unit 1 kWh") == "3: the tariff already has a unit"
  expect complaint("unit 0 kWh") == "1: a unit is from 0.001 to 1000 kWh"
  expect complaint(`free "A" 1 kWh a month`)
    == "1: the meter's unit has to come first, such as: unit 0.1 kWh"
}

test "a badly worded line is refused" {
  expect about("tax 15%") == "3: expected tariff, unit, charge, debt, free or block"
  expect about(`charge "A" 1 a day more`) == "3: expected the end of the line"
  expect about(`charge "A" 1 a week`) == `3: expected "a day" or "a month"`
  expect about(`charge "A" 1,50 a day`) == "3: expected {amounts.cents_wanted}"
  expect about(`block "A" 0 per kWh`) == "3: expected {amounts.price_wanted}"
  expect about(`debt "A" 101% of each payment`) == "3: expected {amounts.share_wanted}"
  expect about(`free "A" -1 kWh a month`) == "3: expected {amounts.kwh_wanted}"
  expect about(`free "A" 1 kWh a day`) == `3: expected "a month"`
  expect about(`charge "A" 1 a day;debt "B" 5% of each payment`) == `4: expected "of the rest"`
}

test "only a share can have `if over`, and its amount is money above 0" {
  share = `debt "A" 5% of each payment`
  expect about("{share} if over {each("0.01", "1000000000")};block \"B\" 1 per kWh") == "accepted"
  expect about("{share} if over {each("0", "0.00")}")
    == `3: the amount after "if over" has to be more than 0`
  expect about("{share} if over {each("", "-1", "1,000", "lots", "1000000000.01")}")
    == "3: expected {amounts.cents_wanted}"
  expect about(
    each(
      `charge "A" 1 a day if over 40`,
      `debt "A" 1 a month if over 40`,
      "{share} if",
      "{share} over 40",
      "{share} if under 40",
      "{share} if over 40%",
      "{share} if over 40 if over 50",
    )
  ) == "3: expected the end of the line"
}

test "each number in a tariff has a limit on its places, even if they're zeros" {
  (template, places, wanted) = each(
    (`charge "A" N a day`, 2, amounts.cents_wanted),
    (`debt "A" N a month`, 2, amounts.cents_wanted),
    (`debt "A" N% of each payment`, 2, amounts.share_wanted),
    (`debt "A" 1% of each payment if over N`, 2, amounts.cents_wanted),
    (`free "A" N kWh a month`, 3, amounts.kwh_wanted),
    (`block "A" 1 per kWh up to N kWh`, 3, amounts.kwh_wanted),
    (`block "A" N per kWh up to 5 kWh`, 6, amounts.price_wanted),
  )
  zeros = each(1..=8)
  clause = template.replace("N", "1." + "0".repeat(zeros))
  expect about(clause + `;block "B" 1 per kWh`)
    == if zeros <= places { "accepted" } else { "3: expected {wanted}" }
}

test "each clause needs a name of its own" {
  expect about("charge A 1 a day") == "3: expected a name in double quotes"
  expect about(`charge "A 1 a day`) == "3: the name has no closing quote"
  expect about(`charge " " 1 a day`) == "3: a name can't be blank"
  expect about("charge \"\u{1b}[2J\" 1 a day") == "3: a name can't have control characters"
  expect about(`charge "A" 1 a day;block "A" 1 per kWh`) == `4: there's already a clause named "A"`
}

// Every character with this Unicode property, other than those that no name can have.
fn printable_with(property: Str) -> List<Char> {
  ranges = unicode.property_ranges(property) else panic("a property")
  ranges.chunks(2)
    .list()
    .flat_map(range => List.filled_by(range[1] - range[0] + 1, i => range[0] + i))
    .filter_map(code => Char.of(u32(code)))
    .filter(c => not c.is_unsafe_to_print())
}

fn about_names(first: Str, second: Str) -> Text {
  about("charge \"{first}\" 1 a day;block \"{second}\" 1 per kWh")
}

const taken = `4: there's already a clause named "Café levy"`

test "a character that can't be seen doesn't make a name, or a different one" {
  for c in printable_with(each("White_Space", "Default_Ignorable_Code_Point")) {
    expect about_names("{c}", "B") == "3: a name can't be blank"
    expect complaint("tariff \"{c}\"") == "1: a name can't be blank"
    for disguise in ["{c}Café levy", "Café {c}levy", "Café levy{c}"] {
      expect about_names("Café levy", disguise) == taken
      expect about_names(disguise, "Café levy") == taken
    }
  }
}

test "names are the same just if they read the same" {
  expect about_names("Café levy", each("Cafe\u{301} levy", "Café\u{a0}levy")) == taken
  expect about_names("Café levy", each("Cafe levy", "café levy", "Cafélevy", "基本料金"))
    == "accepted"
}

test "a tier that could never apply is refused" {
  expect about(`free "A" 0 kWh a month`) == "3: an allowance has to be more than 0 kWh"
  expect about(`free "A" 0.5 kWh a month`)
    == "3: expected a whole number of meter units, which are 1 kWh"
  expect about(`block "A" 1 per kWh up to 5 kWh;free "B" 1 kWh a month`)
    == "4: free units have to come before the blocks"
  expect about(`free "A" 5 kWh a month;block "B" 1 per kWh up to 5 kWh`)
    == "4: this block has to end after the blocks and free units above"
  expect about(`block "A" 1 per kWh;block "B" 2 per kWh`)
    == `4: this is never reached, since the block above has no "up to"`
}

// Each way to end a line that Unicode has (UAX #14), apart from LF and CR LF.
const other_line_ends: List<Text> = ["\r", "\u{b}", "\u{c}", "\u{85}", "\u{2028}", "\u{2029}"]

// The lifeline tariff, with this in place of the end of one of its lines.
fn with_line_end(index: Size, end: Str) -> Text {
  var source = ""
  for i, line in lifeline.lines() { source.add("{line} {if i == index { end } else { "\n" }}") }

  source
}

test "a line that ends any other way is refused, so that no clause is lost in a comment" {
  comment = each("", "# A note.")
  for index in 0..lifeline.lines().size {
    for end in other_line_ends {
      expect complaint(with_line_end(index, "{comment}{end} "))
        == "{index + 1}: a line has to end with LF or CR LF"
    }
  }
}

test "a comment can hold anything but the end of a line" (note: Text, index: u8) {
  var one_line = note.replace("\n", "")
  for end in other_line_ends { one_line = one_line.replace(end, "") }
  line_count = lifeline.lines().size
  source = with_line_end(Int(index) % line_count, "#{one_line}{each("\n", "\r\n")}")
  expect complaint(source) == "accepted"
  expect parse(source) == parse(lifeline)
}

test "a damaged tariff is read or refused, and never panics" (position: u16, new_byte: u8?) {
  var input = copy lifeline.bytes
  index = Int(position) % input.size
  if new_byte is some(byte) { input[index] = byte } else { input.truncate(index) }
  _ = complaint(input.utf8_lossy())
  _ = parse(input.utf8_lossy()) catch _ {}  // A meter's file can be damaged too.
}
