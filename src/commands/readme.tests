import server/scenarios { write_file }
import ../main { printed, with_tariffs }
import ../samples { lifeline, plus }

const readme: Str = embed "../../README.md"

test "README.md's examples run as shown" with scenarios {
  with_tariffs(() => {
    write_file("examples/lifeline.tariff", lifeline)
    write_file("examples/plus.tariff", plus)
    examples = readme.split_text("\n$ tariff ").list()[1..].map(rest => rest.cut_text("```").0)
    expect examples.size == 6
    for example in examples {
      (command, output) = example.cut('\n')
      expect printed(command) == "{(output else "").trim_end()}\n"
    }
  })
}
