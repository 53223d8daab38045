// Writes the program's own messages to standard error.
import exec
import io
import net
import system

// After `silence_others`, `stream` is the only way left to reach standard error.
pub type Messages { stream: net.ConnId? = none }

pub fn Messages.new() -> Messages { Messages {} }

// The runtime prints a stack trace when the Python dies, even if that's caught, and has no setting
// to stop it. But closing one connection to standard error discards all that's printed there later,
// while a second one still works. That can't be undone, and it also hides the report of any later
// panic, so call this as late as possible.
pub fn Messages.silence_others(edit self) {
  if @stream is not none { return }

  // If we can't have our own connection, a stack trace is better than no message.
  :ok(own) = Exec.standard_stream(:error) else return
  :ok(others) = Exec.standard_stream(:error) else return
  Net.close(others)
  @stream = own
}

// Prints one line, and returns the exit code.
pub fn Messages.complain(self, exit_code: u8, message: Str) -> u8 {
  line: LogLine = "totals: {system.unquoted_line(message)}"
  stream = @stream else return io.report(exit_code, line)
  _ = Net.write(stream, "{line}\n")  // If this fails, there's nowhere left to say so.
  exit_code
}
