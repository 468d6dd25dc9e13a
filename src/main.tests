// Runs the real main on a simulated machine, for the tests in command/, which are by subject.
import server/scenarios { CommandResult, run_command, write_file }
import ./samples { sample_file }

// Runs the command on a machine that has the samples that it names. A test can add files of its
// own, each as a name and a text.
pub fn sway(arguments: Str, own_files: [(Text, Text)] = []) -> CommandResult {
  var outcome = CommandResult {}
  scenarios.run(main, autostart: false, () => {
    for word in arguments.words() {
      if sample_file(word) is some(text) { write_file(word, text) }
    }

    for (name, text) in own_files { write_file(name, text) }
    outcome = run_command(arguments)
  })

  outcome
}
