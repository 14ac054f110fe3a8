// Prints the CSV of `run`, with or without `--every`: a header, and rows of a time and verdicts.
import io
import time
import ./output
import ./rulebook { Rulebook }
import ./verdict { Verdict }

// Rows are printed in batches, since a proof can't follow a loop inside `io.with_stdout`.
const batch_bytes = 65_536

// `batch` is the end of the table so far, which is yet to be printed.
pub type VerdictTable { pub readonly batch: Text }

pub fn VerdictTable.new(book: Rulebook) -> VerdictTable {
  claim result.batch == expected_header(book)

  var header = "time"
  for rule in book.rules { header.add(",{rule.name}") }
  VerdictTable { batch: header + "\n" }
}

pub inline fn VerdictTable.add_row(edit self, moment: Moment, verdicts: [Verdict]) {
  claim if succeeds {
    io.printed() is some(out)
      and out + @batch.bytes == (old @batch).bytes + row_of(moment, verdicts)
  }

  @batch.add("{time.Timestamp.of(moment)}")
  spec stamped = @batch.bytes
  for at, verdict in verdicts {
    invariant @batch.bytes == stamped + verdicts[..at].flat_map(each => [','] + each.word.bytes)

    // Each arm adds a constant, which is much quicker than a text of unknown length.
    match verdict {
      :no => @batch.add(",{Verdict.no.word}")
      :unknown => @batch.add(",{Verdict.unknown.word}")
      :yes => @batch.add(",{Verdict.yes.word}")
    }
  }

  @batch.push('\n')
  if @batch.size >= batch_bytes { @flush() }
}

// Call this after the last row.
pub fn VerdictTable.flush(edit self) {
  claim if succeeds { io.printed() == (old @batch).bytes and @batch.is_empty() }

  output.print(@batch)
  @batch.clear()
}

pub spec fn expected_header(book: Rulebook) -> [u8] {
  "time".bytes + book.rules.flat_map(rule => [','] + rule.name.bytes) + ['\n']
}

pub spec fn row_of(moment: Moment, verdicts: [Verdict]) -> [u8] {
  "{time.Timestamp.of(moment)}".bytes + verdicts.flat_map(each => [','] + each.word.bytes) + ['\n']
}
