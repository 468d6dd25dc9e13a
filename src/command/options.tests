// Options that are wrong, or are given twice.
import server/scenarios { CommandResult }
import ../main { sway }

test "a bad option exits with 2, and prints no results" with scenarios {
  options = each(
    "--scales 1",
    "--limit-mm 0",
    "--limit-mm inf",
    "--p-delta",
    "--limit-percent 0",
    "--limit-percent -1",
    "--limit-percent nan",
    "--limit-percent inf",
    "--limit-mm 50 --limit-percent 1",
    "--limit-mm 50 --scales 2,1",
    "--limit-mm 50 --max-step 0",
    "--limit-mm 50 --max-step 1e-15",
    "--limit-mm 50 --max-iterations 0",
  )

  outcome = sway("tall_cabin.csv kick.csv {options}")
  expect outcome.exit_code == 2 and outcome.stdout == ""
}

test "an option that takes a value is refused by name if it's given twice" with scenarios {
  (name, first, second) = each(
    ("--scales", "1", "0.5"),
    ("--limit-mm", "30", "50"),
    ("--limit-percent", "1", "2"),
    ("--max-step", "0.0005", "0.001"),
    ("--max-iterations", "1", "20"),
    ("--max-halvings", "0", "12"),
  )

  limit = if name.starts_with("--limit") { "" } else { "--limit-mm 30 " }
  earlier = "{name}{each(" ", "=")}{first}"
  later = "{name}{each(" ", "=")}{each(first, second)}"
  expect sway("{earlier} office.csv waves.csv {limit}{later}")
    == CommandResult { exit_code: 2, stderr: "sway: {name} was given twice (see --help)\n" }
}

test "a flag that's repeated does what it does once" with scenarios {
  flag = each("--p-delta", "--refine")
  study = "tall_cabin.csv waves.csv --limit-mm 30 --scales 0.25,1"
  once = sway("{study} {flag}")
  expect once != sway(study) and sway("{flag} {study} {flag}") == once
}
