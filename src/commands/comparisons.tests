// Helpers that compare all that a command prints with what its slow, plain version gives.

import server/scenarios { CommandResult, run_command }
import ./scenes { defects_header, header, refusal, with_no_files, work_header }
import ../known_logs { KnownLog }
import ../plain
import ../plain_defects

// Expects all that decode prints, in both orders.
pub fn expect_as_plain_decoder(log: KnownLog) {
  decoded = plain.decode(log.records, log.bytes.size)
  stderr = decoded.messages.map(found => "trackgeo: -: byte {found.at}: {found.text}\n").join("")
  exit_code: u8 = if stderr.is_empty() { 0 } else { 1 }
  with_no_files(() => {
    if log.records.is_empty() {
      expect run_command("decode -", input: log.bytes)
        == refusal("-: byte 0: there's no intact record, so this may not be a log")
      return
    }

    expect run_command("decode - --order log", input: log.bytes)
      == CommandResult { exit_code, stdout: header + decoded.by_log, stderr }
    expect run_command("decode -", input: log.bytes)
      == CommandResult { exit_code, stdout: header + decoded.by_track, stderr }
  })
}

pub fn expect_as_plain_list(log: KnownLog, criteria: plain_defects.Criteria) {
  with_no_files(() => {
    result = run_command("defects - {criteria.options()}", input: log.bytes)
    if criteria.are_refused() or log.records.is_empty() {
      expect result.exit_code == 2 and result.stdout == ""
    } else {
      columns = if criteria.margin is none { defects_header } else { work_header }
      stdout = columns + plain_defects.rows(log.records, criteria)
      expect result == CommandResult { ..run_command("decode -", input: log.bytes), stdout }
    }
  })
}
