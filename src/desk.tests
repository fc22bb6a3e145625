// The desk is the engineer's simulated machine, where the tests run the real `analyze`.
import server/scenarios { CommandResult, HostProcess, host }
import ./samples { browser, text_of }
import ./scenes { with_server }

// Runs a scene with a server, and with the browser's recording on the desk as browser.txt.
pub fn with_desk(scene: fn()) {
  with_server(() => {
    host("desk").write_file("browser.txt", text_of(browser))
    scene()
  })
}

pub fn analyze(arguments: Str) -> CommandResult {
  host("desk").run_command("analyze --server server:8090 {arguments}")
}

pub fn analyze_text(options: Str, text: [u8]) -> CommandResult {
  host("desk").write_file("other", text)
  analyze("{options} other")
}

pub fn start_analyze(arguments: Str) -> HostProcess {
  host("desk").start_command("analyze --server server:8090 {arguments}")
}

pub fn result_of(process: HostProcess, timeout: Duration) -> CommandResult {
  exit_code = process.wait_for_exit(timeout) else panic("analyze is still running")
  CommandResult { exit_code, stdout: process.stdout(), stderr: process.stderr() }
}

pub fn expect_failure(run: CommandResult, reason: Str) {
  expect run.exit_code == 1 and run.stdout == ""
  expect run.stderr.contains(reason)
}
