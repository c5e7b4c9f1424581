// Reads the tariff language, which has one statement on each line. README.md describes it.
import scan { Scanner }
import ./amounts
import ./ladder { Units }
import ./matching { name_key }
import ./tariff { Deduction, MeterUnit, Period, Rule, Tariff, Tier, Tiers }

// What's wrong with a tariff. A mistake with no line is in the tariff as a whole.
pub data Mistake { line: Int?, message: Text }

// A mistake on the line that's being read.
data BadLine { message: Text }

// What the lines so far have said.
type Draft {
  is_vetting: Bool,
  name: Text? = none,
  unit: MeterUnit? = none,
  deductions: List<Deduction> = [],
  tiers: List<Tier> = [],
  clause_names: Set<Text> = Set(),  // Each clause's name, as `compared_form` gives it.
}

const letters = ascii_set_where(c => c is 'a'..='z' | 'A'..='Z')

// Signs and commas are read along with a number, so that the message is about the whole of it.
const number_characters = ascii_set("0123456789.,+-")

// What a tariff's text means. Each meter's file holds such a text, so this has to go on accepting
// all that it ever has, with the same meaning. A stricter rule belongs to `vet` alone.
pub fn parse(source: Str) -> Tariff { read_tariff(source, is_vetting: false) }

// Fails unless the text is fit for a new meter. It refuses all that `parse` does, and also whatever
// a person could read differently.
pub fn vet(source: Str) { _ = read_tariff(source, is_vetting: true) }

fn read_tariff(source: Str, is_vetting: Bool) -> Tariff {
  var draft = Draft { is_vetting }
  for index, text in source.trim_prefix("\u{feff}").lines() {
    draft.read_line(text) catch e { fail Mistake { line: index + 1, message: e.message } }
  }

  name = draft.name else fail lacking(`its name, such as: tariff "Home"`)
  unit = draft.unit else fail lacking("its meter unit, such as: unit 0.1 kWh")
  tiers = Tiers.of(draft.tiers) else fail lacking(`a last block with no "up to"`)
  Tariff { name, unit, deductions: draft.deductions, tiers }
}

fn lacking(what: Str) -> Mistake { Mistake { line: none, message: "the tariff needs {what}" } }

fn mistake(message: Str) -> BadLine { BadLine { message } }

fn Draft.read_line(edit self, text: Str) {
  if @is_vetting and text.chars.any(looks_like_line_end) {
    fail mistake("a line has to end with LF or CR LF")
  }

  var line = scan.new(text, scan.Comments { line: "#" })
  if line.skip_to_token() is not none { @read_statement(edit line) }
}

// An editor may start a new line at one of these, and show the rest of a comment as a clause.
fn looks_like_line_end(c: Char) -> Bool {
  c is '\r' | '\u{b}' | '\u{c}' | '\u{85}' | '\u{2028}' | '\u{2029}'
}

fn Draft.read_statement(edit self, edit line: Scanner) {
  match line.eat_word(letters) {
    "tariff" => {
      if @name is not none { fail mistake("the tariff already has a name") }
      @name = @read_name(edit line)
    }
    "unit" => @read_unit(edit line)
    "charge" => @read_charge(edit line)
    "debt" => @read_debt(edit line)
    "free" => @read_allowance(edit line)
    "block" => @read_block(edit line)
    else => fail mistake("expected tariff, unit, charge, debt, free or block")
  }

  if line.skip_to_token() is not none { fail mistake("expected the end of the line") }
}

fn Draft.read_unit(edit self, edit line: Scanner) {
  if @unit is not none { fail mistake("the tariff already has a unit") }
  @unit =
    MeterUnit.of(@read_energy(edit line)) else fail mistake("a unit is from 0.001 to 1000 kWh")
}

fn Draft.read_charge(edit self, edit line: Scanner) {
  name = @read_clause_name(edit line)
  amount = @to_cents(line.eat_word(number_characters))
  @deductions.push(Deduction {
    name,
    key: name_key(name),
    rule: :charge(amount, read_period(edit line)),
  })
}

fn Draft.read_debt(edit self, edit line: Scanner) {
  name = @read_clause_name(edit line)
  number = line.eat_word(number_characters)
  rule = if line.eat_token("%") {
    share = amounts.read_share(number, @extra_zeros())
      else fail mistake("expected {amounts.share_wanted}")
    expect_words(edit line, tariff.share_wording(@deductions.size))
    Rule.debt_share(share, @read_threshold(edit line))
  } else {
    Rule.debt_instalment(@to_cents(number), read_period(edit line))
  }

  @deductions.push(Deduction { name, key: name_key(name), rule })
}

// The amount after "if over", or 0 if the line doesn't go on with those words.
fn Draft.read_threshold(self, edit line: Scanner) -> amounts.Cents {
  var ahead = copy line
  if not (ahead.eat_keyword("if", letters) and ahead.eat_keyword("over", letters)) { return 0 }
  line = ahead
  threshold = @to_cents(line.eat_word(number_characters))
  if threshold == 0 {
    fail mistake(`the amount after "if over" has to be more than 0`)
  }

  threshold
}

fn Draft.read_allowance(edit self, edit line: Scanner) {
  name = @read_clause_name(edit line)
  if @tiers.last()?.price is not none { fail mistake("free units have to come before the blocks") }
  units = @read_units(edit line)
  if units == 0 { fail mistake("an allowance has to be more than 0 kWh") }
  expect_words(edit line, "a month")
  @tiers.push(Tier { name, price: none, end: @tiers_end() + units })
}

fn Draft.read_block(edit self, edit line: Scanner) {
  name = @read_clause_name(edit line)
  start = @tiers_end()
  price = amounts.read_price(line.eat_word(number_characters), @extra_zeros())
    else fail mistake("expected {amounts.price_wanted}")
  expect_words(edit line, "per kWh")

  var end: Units? = none
  if line.skip_to_token() is not none {
    expect_words(edit line, "up to")
    limit = @read_units(edit line)
    if limit <= start {
      fail mistake("this block has to end after the blocks and free units above")
    }

    end = limit
  }

  @tiers.push(Tier { name, price, end })
}

// Where the next tier starts.
fn Draft.tiers_end(self) -> Units {
  last = @tiers.last() else return 0
  last.end else fail mistake(`this is never reached, since the block above has no "up to"`)
}

// A receipt names its clauses, so no two can have the same name.
fn Draft.read_clause_name(edit self, edit line: Scanner) -> Text {
  name = @read_name(edit line)
  form = @compared_form(name)
  if not @clause_names.add(form) { fail mistake("there's already a clause named \"{form}\"") }
  name
}

fn Draft.read_units(self, edit line: Scanner) -> Units {
  unit = @unit else fail mistake("the meter's unit has to come first, such as: unit 0.1 kWh")
  energy = @read_energy(edit line)
  if energy % unit != 0 {
    fail mistake("expected a whole number of meter units, which are {amounts.kwh_text(1, unit)}")
  }

  energy / unit
}

fn Draft.read_name(self, edit line: Scanner) -> Text {
  if not line.eat_token("\"") { fail mistake("expected a name in double quotes") }
  name = line.eat_until('"').trim()
  if not line.eat("\"") { fail mistake("the name has no closing quote") }
  if @compared_form(name).is_empty() { fail mistake("a name can't be blank") }
  if name.chars.any(c => c.is_unsafe_to_print() or c == '\t') {
    fail mistake("a name can't have control characters")
  }

  name
}

// The form in which a name is checked for being blank or taken. Earlier releases went by spelling
// alone, and a tariff that they accepted still has to be read.
fn Draft.compared_form(self, name: Str) -> Text {
  if @is_vetting { name_key(name) } else { name }
}

fn Draft.read_energy(self, edit line: Scanner) -> amounts.WattHours {
  energy = amounts.read_kwh(line.eat_word(number_characters), @extra_zeros())
    else fail mistake("expected {amounts.kwh_wanted}")
  expect_words(edit line, "kWh")
  energy
}

fn read_period(edit line: Scanner) -> Period {
  if line.eat_keyword("a", letters) and Period.from_name(line.eat_word(letters)) is some(period) {
    return period
  }

  fail mistake(`expected "a day" or "a month"`)
}

fn Draft.to_cents(self, number: Str) -> amounts.Cents {
  amounts.read_cents(number, @extra_zeros()) else fail mistake("expected {amounts.cents_wanted}")
}

fn Draft.extra_zeros(self) -> amounts.ExtraZeros {
  if @is_vetting { :refused } else { :ignored }
}

fn expect_words(edit line: Scanner, phrase: Str) {
  for word in phrase.words() {
    if not line.eat_keyword(word, letters) { fail mistake("expected \"{phrase}\"") }
  }
}
