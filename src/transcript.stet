// Writes replies to a client, and keeps a record for proofs of the results among them.
import server/listener
import ./reply { Reply }

// The `cluster` and `peak` lines of one run. Only `send` can add to it.
pub type Transcript {
  pub readonly lines: ProofOnly<List<Reply>> = proof_only([]),
  pub readonly is_cut_off: ProofOnly<Bool> = proof_only(false),  // by a write that failed
}

pub fn Transcript.new() -> Transcript {
  claim result.lines == [] and not result.is_cut_off

  Transcript {}
}

pub fn Transcript.send(edit self, edit connection: listener.Connection, line: Reply) {
  claim before write(_, written) { written == line and not write called }
  claim if succeeds { write returned _ }
  claim @lines == if succeeds { old @lines + [line] } else { old @lines }
  claim @is_cut_off == (old @is_cut_off or write failed _)
  claim fails == (write failed _)

  write(edit connection, line) catch reason {
    @is_cut_off = proof_only(true)
    fail reason
  }

  @lines = proof_only(@lines + [line])
}

// Sends a line that isn't a result.
pub fn notify(edit connection: listener.Connection, line: Reply) {
  proved require line is :ready | :done(_) | :error(_)
  claim before write(_, written) { written == line and not write called }
  claim if succeeds { write returned _ }

  write(edit connection, line)
}

fn write(edit connection: listener.Connection, line: Reply) {
  claim before listener.Connection.send(_, bytes) {
    reply.is_line_of(bytes, line) and not listener.Connection.send called
  }

  claim succeeds == (listener.Connection.send returned _)

  connection.send(line.line())
}
