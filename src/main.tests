// Runs the real main on a simulated machine. The tests that use this are in commands/, by subject.
import json
import server/scenarios as machine { CommandResult, run_command, start_command }
import ./samples { small_file }
import ./sites { Site }

// Runs the scene on a machine whose site.json holds these bytes.
pub fn with_file(file: [u8], scene: fn()) {
  machine.run(main, autostart: false, () => {
    machine.write_file("site.json", file)
    scene()
  })
}

pub fn with_site(site: Site, scene: fn()) { with_file(json.encode(site), scene) }

pub fn expect_output(site: Site, command: Str, stdout: Str) {
  with_site(site, () => { expect run_command(command) == CommandResult { stdout } })
}

pub fn refused(message: Str) -> CommandResult {
  CommandResult { exit_code: 2, stderr: "helium: {message}\n" }
}

test "a reader that goes away ends the tool with 141" with machine {
  with_file(small_file, () => {
    process = start_command("compare site.json --runs 1")
    process.close_output()
    expect process.wait_for_exit(1m) == 141
  })
}
