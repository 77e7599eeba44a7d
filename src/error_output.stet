// The runtime prints a stack trace on standard error for every panic, even one that's contained,
// such as the decoder's dying. So the program keeps that stream to itself, and reports each stop in
// its own words.
import exec { Exec }
import net { ConnId, Net }

// `kept` is none if the stream couldn't be taken over, as on a simulated machine.
pub type ErrorOutput { kept: ConnId? }

// Once this has returned, only `ErrorOutput.print` reaches standard error.
pub fn take_over() -> ErrorOutput {
  :ok(kept) = Exec.standard_stream(:error) else return ErrorOutput { kept: none }

  // Closing one of these puts /dev/null in the stream's place, and leaves the other open.
  if Exec.standard_stream(:error) is :ok(other) { Net.close(other) }
  ErrorOutput { kept }
}

// A write that fails is ignored, since there's nowhere left to report it.
pub fn ErrorOutput.print(self, line: LogLine) {
  kept = @kept else return Log.line(line)
  _ = Net.write(kept, "{line.unquoted()}\n")
}
