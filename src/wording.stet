// The words and numbers that the screen and a saved explanation share.
import ./history { History }
import ./ledger { Counts }

pub fn counts(of: Counts) -> Text {
  "{of.sent().with_commas()} sent = {of.answered.with_commas()} answered"
    + " + {of.lost.with_commas()} lost + {of.waiting.with_commas()} waiting"
}

// Says what in the log couldn't be used, if anything.
pub fn log_damage(history: History) -> Text? {
  var parts = List<Text>()
  if history.stray_replies > 0 {
    parts.push("Ignored {history.stray_replies.with_noun("stray reply", "stray replies")}.")
  }

  if history.last_skipped is some(line) {
    skipped = history.skipped_lines.with_noun("line", "lines")
    parts.push("Skipped {skipped}. Line {line.number}: {line.problem.message}.")
  }

  if parts.is_empty() { none } else { parts.join(" ") }
}
