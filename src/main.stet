// The command line, the files and the clock. The other modules use no ports, and lay out all the
// receipts, tables and lists that a command prints.
import cli
import io
import system
import time { Date }
import zone
import ./account
import ./amounts { Cents, cents_text }
import ./explanation
import ./language
import ./listing
import ./meter { Meter }
import ./objections
import ./pieces
import ./receipt

// Only `buy` and `switch` replace a file, and nothing removes one, so no other command can lose a
// purchase.
claim never uses files except [files.read, io.save_new, io.update]
claim never uses io.update except [buy, switch]

// Runs a prepaid electricity tariff backward, from a payment to the units that it buys.
type Command =
  | check(tariff: cli.File)  // look for mistakes in a tariff, and show its curve
  | open(meter: cli.File, tariff: cli.File, Opening)  // start a meter's file on a tariff
  | switch(meter: cli.File, tariff: cli.File, Switching)  // move a meter to another tariff
  | buy(meter: cli.File, amount: Text, Dated)  // record a payment, and print its receipt
  | quote(meter: cli.File, amount: Text, Dated)  // show what a payment would buy
  | price(meter: cli.File, kwh: Text, Dated)  // show the least payment that buys some kWh
  | curve(meter: cli.File, Dated)  // show each piece of the function from payments to units
  | history(meter: cli.File)  // list the purchases
  | receipt(meter: cli.File, purchase: Int?)  // print a receipt again, by default the latest
  | why(meter: cli.File, purchase: Int?, Comparing)  // explain a purchase's units against another's

data Opening {
  on: Date?,         // the first day of charges, if it isn't today
  debt: List<Text>,  // an old debt, and the clause that recovers it
}

data Switching {
  on: Date?,         // the tariff's first day, if it isn't today
  debt: List<Text>,  // an amount to add to a clause's debt
}

data Dated {
  on: Date?,  // the day, if it isn't today
}

data Comparing {
  against: Int?,  // the purchase to compare with, if it isn't the one before
}

Command is cli.Cli
Comparing is cli.Cli { against as "--against PURCHASE" }
Opening is cli.Cli { on as "--on YYYY-MM-DD", debt as "--debt NAME=AMOUNT" }
Switching is cli.Cli { on as "--on YYYY-MM-DD", debt as "--debt NAME=AMOUNT" }
Dated is cli.Cli { on as "--on YYYY-MM-DD" }

// A request that was understood but can't be met.
data Refusal { message: Text }

// A save can fail after the new file is already in place.
data UncertainSave { cause: io.Error }

fn refusal(message: Str) -> Refusal { Refusal { message } }

fn main() -> u8 {
  command = cli.read<Command>("tariff") catch e { return cli.report(e) }
  output = run(command) catch failure {
    return match failure {
      Refusal(refused) => report(1, refused.message)
      account.TooEarly(e) => report(1, "this meter's history already runs to {e.earliest}")
      io.Error(e) => report(2, "{e}")
      UncertainSave(e) => {
        advice = if command is :switch(..) {
          "See if the history has this switch"
        } else {
          "Before you pay again, see if the history has this purchase"
        }

        report(2, "{e.cause}. {advice}")
      }
      zone.UnknownZone(e) => report(2, "{e}")
    }
  }

  io.write_stdout(output) catch e {
    // Someone who took this for a failed purchase would enter the payment twice.
    outcome = match command {
      :buy(..) => "the purchase was recorded, but its receipt"
      :switch(..) => "the switch was recorded, but the output"
      else => "the output"
    }

    return report(3, "{outcome} was lost: {e}")
  }

  0
}

fn report(exit_code: u8, message: Str) -> u8 {
  io.report(exit_code, "tariff: {system.unquoted_line(message)}")
}

// Returns what to print.
fn run(command: Command) -> Text {
  match command {
    :check(tariff_file) => check(tariff_file)
    :open(file, tariff_file, opening) => open(file, tariff_file, opening)
    :switch(file, tariff_file, switching) => switch(file, tariff_file, switching)
    :buy(file, amount, dated) => buy(file, read_amount(amount), dated.on)
    :quote(file, amount, dated) => quote(load(file), read_amount(amount), dated.on else today())
    :price(file, kwh, dated) => price(load(file), kwh, dated.on else today())
    :curve(file, dated) => show_curve(load(file), dated.on else today())
    :history(file) => listing.history(load(file))
    :receipt(file, number) => reprint(load(file), number)
    :why(file, number, comparing) => explain(load(file), number, comparing.against)
  }
}

fn check(tariff_file: cli.File) -> Text {
  customer = new_meter(tariff_file, today(), Map()).account
  corners = pieces.text(customer, customer.curve)
  "{customer.tariff.name} is valid. On the first day of a meter with no debt:\n\n{corners}"
}

fn new_meter(tariff_file: cli.File, date: Date, debts: Map<Text, Cents>) -> Meter {
  source = io.read_text(tariff_file.path())
  {
    language.vet(source)
    Meter.open(source, date, debts)
  } catch failure {
    fail match failure {
      language.Mistake(mistake) => locate(tariff_file, mistake)
      meter.NoSuchDebt(debt) => no_such_debt(debt.name)
    }
  }
}

fn no_such_debt(name: Str) -> Refusal { refusal("the tariff has no debt named \"{name}\"") }

fn open(file: cli.File, tariff_file: cli.File, opening: Opening) -> Text {
  date = opening.on else today()
  opened = new_meter(tariff_file, date, read_debts(opening.debt))
  io.save_new(file.path(), opened.encode())
  "Opened on {date}, on the tariff {opened.account.tariff.name}.\n{receipt.still_owed(opened.account)}"
}

fn switch(file: cli.File, tariff_file: cli.File, switching: Switching) -> Text {
  // Nothing is announced unless the file was saved.
  claim if succeeds { io.update returned _ }
  claim io.update.calls.size <= 1

  debts = read_debts(switching.debt)
  source = io.read_text(tariff_file.path())
  change_meter(file, (edit loaded) => {
    day = switching.on else today()
    cancelled = {
      language.vet(source)
      loaded.switch(source, day, debts)
    } catch failure {
      fail match failure {
        language.Mistake(mistake) => locate(tariff_file, mistake)
        meter.NoSuchDebt(debt) => no_such_debt(debt.name)
        objections.Objection(objection) => refusal(objection.message())
      }
    }

    listing.confirm_switch(loaded, cancelled)
  })
}

fn buy(file: cli.File, payment: Cents, on: Date?) -> Text {
  // There's no receipt unless the file was saved.
  claim if succeeds { io.update returned _ }
  claim io.update.calls.size <= 1

  change_meter(file, (edit loaded) => {
    // Purchases have to be in order, so one with a mistyped year would block all the real ones.
    now = today()
    date = on else now
    if date > now { fail refusal("a purchase can't be dated after today, {now}") }

    sale = loaded.buy(date, payment)
    receipt.text("purchase {loaded.purchases().size}", sale, loaded.account)
  })
}

// Changes a meter and saves it, taking turns with other runs. Returns what `change` gave to print.
fn change_meter<E>(file: cli.File, change: readonly fn(edit Meter) -> Text fails E) -> Text {
  var printed = "", has_begun_saving = false
  io.update(file.path(), contents => {
    var loaded = decode(file, contents else fail io.error(file.path(), :missing))
    printed = change(edit loaded)
    has_begun_saving = true
    loaded.encode().into_bytes()
  }) catch io.Error(cause) {
    // Until the save begins, a failure leaves the file as it was. After that, the new file may be
    // in place, so the user has to look before trying again.
    if has_begun_saving { fail UncertainSave { cause } }
    fail cause
  }

  printed
}

fn quote(loaded: Meter, payment: Cents, date: Date) -> Text {
  var customer = loaded.account_on(date)
  sale = customer.buy(date, payment)
  receipt.text("quote", sale, customer)
}

fn price(loaded: Meter, kwh: Str, date: Date) -> Text {
  customer = loaded.account_on(date)
  energy = amounts.read_kwh(kwh) else fail refusal("\"{kwh}\" isn't {amounts.kwh_wanted}")
  units = energy.ceil_div(customer.tariff.unit)
  wanted = customer.tariff.kwh_text(units)
  payment = customer.curve_on(date).price(units)
    else fail refusal("{wanted} would cost more than {cents_text(amounts.max_cents)}")
  "The least payment that buys {wanted} is {cents_text(payment)}.\n\n{quote(loaded, payment, date)}"
}

fn show_curve(loaded: Meter, date: Date) -> Text {
  customer = loaded.account_on(date)
  "{customer.tariff.name} on {date}:\n\n{pieces.text(customer, customer.curve_on(date))}"
}

fn reprint(loaded: Meter, number: Int?) -> Text {
  past = find_purchase(loaded, number)
  receipt.text("purchase {past.number}", past.sale, past.after)
}

fn explain(loaded: Meter, number: Int?, against: Int?) -> Text {
  subject = find_purchase(loaded, number)
  if against is none and subject.number == 1 {
    fail refusal("purchase 1 has none before it to compare with")
  }

  explanation.text(find_purchase(loaded, against else (subject.number - 1)), subject)
}

// Returns the latest purchase if there's no number.
fn find_purchase(loaded: Meter, number: Int?) -> meter.Replay {
  count = loaded.purchases().size
  if count == 0 { fail refusal("this meter has no purchases yet") }
  loaded.replay(number else count)
    else fail refusal("this meter's purchases are numbered 1 to {count}")
}

fn today() -> Date { zone.local(system.time_zone()).to_local(Clock.now()).date }

fn load(file: cli.File) -> Meter { decode(file, io.read(file.path())) }

fn decode(file: cli.File, contents: [u8]) -> Meter {
  Meter.decode(contents) catch e { fail refusal("{file} isn't a sound meter file: {e.reason}") }
}

fn locate(file: cli.File, mistake: language.Mistake) -> Refusal {
  place = if mistake.line is some(line) { "{file}:{line}" } else { "{file}" }
  refusal("{place}: {mistake.message}")
}

fn read_amount(text: Str) -> Cents {
  amounts.read_cents(text) else fail refusal("\"{text}\" isn't {amounts.cents_wanted}")
}

fn read_debts(arguments: [Text]) -> Map<Text, Cents> {
  var debts = Map<Text, Cents>()
  for argument in arguments {
    (name, some(amount)) = argument.cut_last('=') else fail refusal("--debt takes NAME=AMOUNT")
    if debts.has(name) { fail refusal("the debt \"{name}\" is given twice") }
    debts[name] = read_amount(amount)
  }

  debts
}
