// Runs the real main on a simulated machine, from 2027-03-01 at 09:00 UTC, and works its console.
// The scenes in this folder share this file, office.tests and world.tests.
import server/scenarios { HostProcess, becomes_true, start_command }
import ../main
import ./office { Office }

pub fn with_office(office: Office, scene: fn()) {
  scenarios.run(main.main, autostart: false, files: [("office.json", office.config())], scene)
}

pub fn start_keeper() -> HostProcess { start_command("office.json data") }

// Returns once the first routine bulletin has been delivered.
pub fn start_and_settle() -> HostProcess {
  program = start_keeper()
  expect says(program, 12s, "delivered bulletin 1")
  program
}

// Whether the console has shown the text, or does within that time.
pub fn says(program: HostProcess, within: Duration, text: Str) -> Bool {
  becomes_true(within, () => program.stdout().contains(text))
}

// Types the command, and returns whether the reply follows within a second.
pub fn answers(program: HostProcess, command: Str, reply: Str) -> Bool {
  seen = program.stdout().size
  program.type_text("{command}\n")
  becomes_true(1s, () => program.stdout()[seen..].contains(reply))
}

// What the program has said since it had printed `seen` bytes, without the times.
pub fn lines_since(program: HostProcess, seen: Size) -> List<Text> {
  program.stdout()[seen..].lines().map(line => "{line[21..]}")
}

pub fn reminders_since(program: HostProcess, seen: Size) -> List<Text> {
  lines_since(program, seen)
    .filter(line => line.contains("out of service") or line.contains("held at"))
}

pub fn clock_time() -> Moment { Moment.from_ms(scenarios.checkpoint().at) }
