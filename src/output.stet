// All standard output goes through here, since a proof can follow only one way to print.
import io

pub fn print(text: Str) {
  claim if succeeds { io.printed() == text.bytes }

  io.with_stdout(add => add(text))
}
