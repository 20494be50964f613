// Files and helpers for the tests that run the real main on a simulated machine.
import server/scenarios { CommandResult, run_command, write_file }
import ./main

pub const square = "# The symmetries of a square\npoints 4\n2 3 4 1  # a quarter turn\n4 3 2 1\n"
pub const square_cycles = "points 4\n(1,2,3,4)\n(1,4)(2,3)\n"
pub const square_targets = "3 4 1 2\n2 1 3 4\n2 1 4 3\n1 2 3 4\n"

pub const square_head = """
  permproof certificate 1
  points 4
  generator g1: 2 3 4 1
  generator g2: 4 3 2 1
  chain
  entry e1: 2 3 4 1 = g1
  entry e2: 4 3 2 1 = g2
  entry e3: 3 4 1 2 = e1 e1
  entry e4: 1 4 3 2 = e1 e2 e3'
  count 8
  """

pub const square_certificate =
  square_head + "\nreachable 2 1 4 3 = e4 e1\nunreachable 2 1 3 4\nend\n"

pub const square_summary = """
  valid certificate
  points: 4
  generators: 2
  arrangements: 8
  reachable targets: 1
  unreachable targets: 1
  """

// The head of a certificate with no generators.
pub const two_point_head = "permproof certificate 1\npoints 2\nchain\ncount 1\n"

// A command that lacks only its targets file.
pub const check_targets = "check c --generators square --targets"

pub fn with_tool(scene: fn()) {
  scenarios.run(
    main.main,
    autostart: false,
    files: [("square", square), ("targets", square_targets), ("c", square_certificate)],
    scene,
  )
}

pub fn printed(stdout: Str) -> CommandResult { CommandResult { stdout } }

pub fn rejected(message: Str) -> CommandResult {
  CommandResult { exit_code: 1, stderr: "permproof: {message}\n" }
}

pub fn differs(what: Str) -> CommandResult { rejected("c: {what} differs from yours") }

// Runs a command whose last operand is a file named "in", with these contents.
pub fn run_on(command: Str, contents: Str) -> CommandResult {
  write_file("in", contents)
  run_command("{command} in")
}
