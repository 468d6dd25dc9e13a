// These tests run the real main on a simulated machine.
import server/scenarios { CommandResult, run_command, write_file }

const header = "story,mass_t,stiffness_kN/m,strength_kN,damping_kNs/m\n"

fn with_tool(scene: fn()) {
  scenarios.run(main, autostart: false, () => {
    write_file("hut.csv", "{header}1,100,10000,200,100\n")
    write_file("empty.csv", header)
    scene()
  })
}

test "a building is read, or refused with its file's name" with scenarios {
  with_tool(() => {
    expect run_command("hut.csv")
      == CommandResult { stdout: "Natural periods\nMode  Period (s)\n   1      0.6283\n" }
    expect run_command("empty.csv")
      == CommandResult { exit_code: 2, stderr: "sway: empty.csv: the building has no stories\n" }
  })
}
