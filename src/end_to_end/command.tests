// How the end-to-end tests give the command a site, and what they expect it to say.
import server/scenarios { CommandResult, run_command, write_file }

pub fn run_site(site: [u8], options: Str) -> CommandResult {
  write_file("site.txt", site)
  run_command("--site site.txt {options}")
}

pub fn refusal(message: Str) -> CommandResult {
  CommandResult { exit_code: 2, stderr: "gaps: {message} (see --help)\n" }
}

pub fn file_refusal(message: Str, file: Str = "site.txt") -> CommandResult {
  CommandResult { exit_code: 2, stderr: "gaps: {file}: {message}\n" }
}

pub fn warned(lines: [Text]) -> Text { lines.map(it => "gaps: warning: {it}\n").join("") }

pub fn taken_at(row: Str) -> Int {
  row.cut_last(',').1?.to_int() else panic("a row ends with its tick")
}
