// Handles one connection, which carries one run after another. Connections share nothing.
import net
import tasks
import server/listener
import ./command { Command, Refusal }
import ./method { Method }
import ./names
import ./reply { Reply, Summary }
import ./run { Run }
import ./tracker
import ./transcript { Transcript, notify }

const max_line_size = 64 << 10

// The cut at `max_held` is what bounds a run's memory and its work at one time. These only stop a
// bug from taking everyone's, so they're well above what any run needs. That's about 240 bytes for
// each sample that's held, and 45 seconds for the worst in slow/slowest.stet.
const max_memory = 1024 * tracker.max_held
const max_work = 3m

pub const options: listener.Options = listener.Options {
  idle_timeout: 10m,  // An instrument is silent while it prepares the next injection.
  shutdown_timeout: 4s,
  files_per_connection: 0,
  // A connection needs more while it measures, but only one at a time can be doing that.
  memory_per_connection: 40 << 20,
  limits: tasks.Limits { cpu: :per_slice(max_work), memory: max_memory },
}

pub fn handle_connection(edit connection: listener.Connection) {
  // A result can only be sent through a transcript, and only a run has one.
  claim never uses network except [
    listener.Connection.read_line,
    listener.Connection.flush,
    Transcript.send,
    notify,
  ]
  claim never uses Transcript.send except [Run.add_samples, Run.flush]

  // Each line is obeyed before the next is read, and none is read after a refusal.
  claim before listener.Connection.read_line(_, _) {
    obey.calls.size == listener.Connection.read_line.calls.size and not obey failed _
  }

  // Unless the connection breaks, it doesn't end without reporting what's held.
  claim if succeeds { salvage returned _ }
  claim salvage called
    or obey failed listener.EndReason(_)
    or listener.Connection.read_line failed :aborted

  var current: Run? = none
  loop {
    connection.mark_idle()
    line = connection.read_line(max_line_size) catch reason {
      if reason is not :aborted { salvage(edit connection, edit current) }
      fail reason
    }

    // A refused line closes the connection, since skipping samples would shift every later time.
    obey(edit connection, edit current, command.parse(line)) catch Refusal(refusal) {
      salvage(edit connection, edit current)
      return notify(edit connection, reply.error(refusal.reason))
    }
  }
}

// Reports what's held of a run that won't get its `end`. The sample may be used up, so the chemist
// can't count on running it again.
fn salvage(edit connection: listener.Connection, edit current: Run?) {
  claim if succeeds and old current is some(before) {
    current is some(run) and run.is_complete() and run.screen.signal == before.screen.signal
  }

  edit run = current else return

  // A shutdown has canceled this task by now.
  as_cleanup(() => {
    run.flush(edit connection)
    connection.flush()
  })

  connection.mark_idle()
}

// Whether README.md allows this command at this point.
spec fn is_allowed(order: Command, current: Run?) -> Bool {
  run = current else return order is :run(_)
  match order {
    :run(_) => false
    :expected(entry) => run.screen.signal == [] and not names.has_no_room(run.table.entries, entry)
    :skim(_) => run.screen.signal == [] and run.tracker.method.skim is none
    :least(_) => run.screen.signal == [] and run.least is none
    :signal(_) | :end => true
  }
}

fn obey(edit connection: listener.Connection, edit current: Run?, order: Command) {
  // The claims below would let it refuse everything.
  claim (fails Refusal(_)) == not is_allowed(order, old current)

  // A run is let go only at its `end`, and it takes just the samples that it's sent.
  claim if old current is some(before) and order is not :end {
    added = if succeeds and order is :signal(samples) { samples } else { [] }
    fails listener.EndReason(_)
      or (current is some(run) and run.screen.signal == before.screen.signal + added)
  }

  // It begins empty, with the method that was asked for, and has just the names that it's sent.
  claim if succeeds and order is :run(method) {
    old current is none
      and current is some(run)
      and run.tracker.method == method
      and run.screen.signal == []
      and run.table.entries == []
      and run.least is none
  }

  claim if succeeds and old current is some(before) and current is some(run) {
    added = if order is :expected(entry) { [entry] } else { [] }
    skim = if order is :skim(ratio) { some(ratio) } else { before.tracker.method.skim }
    least = if order is :least(area) { some(area) } else { before.least }
    run.table.entries == before.table.entries + added
      and run.tracker.method == Method { ..before.tracker.method, skim }
      and run.least == least
  }

  // `done` says that every sample has been measured, and that every result has been sent.
  claim before notify(_, line) {
    if line is :done(summary) {
      any Run.flush(run, _) returned _ {
        run.is_complete()
          and summary.samples == run.screen.signal.size
          and (old current is some(before) and run.screen.signal == before.screen.signal)
      }
    }
  }

  claim if succeeds and order is :end {
    any notify(_, line) returned _ { line is :done(_) }
  }

  match order {
    :run(method) => {
      if current is not none { fail Refusal { reason: "a run is already in progress" } }
      current = Run(method)
      notify(edit connection, :ready)
    }
    :expected(entry) => {
      edit run = current else fail no_run()
      if run.screen.count > 0 {
        fail Refusal { reason: "the table must come before the signal" }
      }

      run.add_name(entry) catch e {
        reason = match e {
          :repeated => "that name is already in the table"
          :full => "a table may have at most {names.max_entries} names"
        }

        fail Refusal { reason }
      }
    }
    :skim(ratio) => {
      edit run = current else fail no_run()
      if run.screen.count > 0 { fail Refusal { reason: "skim must come before the signal" } }
      if run.tracker.method.skim is not none { fail Refusal { reason: "skim is already set" } }
      run.set_skim(ratio)
    }
    :least(area) => {
      edit run = current else fail no_run()
      if run.screen.count > 0 { fail Refusal { reason: "least must come before the signal" } }
      if run.least is not none { fail Refusal { reason: "least is already set" } }
      run.set_least(area)
    }
    :signal(samples) => {
      edit run = current else fail no_run()
      run.add_samples(edit connection, samples)
    }
    :end => {
      var run = current.take() else fail no_run()
      run.flush(edit connection)
      notify(edit connection, :done(Summary { samples: run.screen.count }))
    }
  }
}

fn no_run() -> Refusal { Refusal { reason: "no run is in progress" } }

// The listener calls this whenever a connection ends, unless handle_connection returned normally.
pub fn send_goodbye(socket: net.Conn, reason: listener.EndReason) {
  // A client that can still be written to is always sent an `error`.
  claim if reason is not :closed | :aborted {
    any Reply.line(line) returned text {
      line is :error(_) and any Net.write(_, bytes) returned _ { bytes == text.bytes }
    }
  }

  words = match reason {
    :full => "the server is full"
    :draining | :stopped(:shutdown | :canceled) => "the server is shutting down"
    :idle => "the connection was idle for too long"
    :too_long => "a line may have at most {max_line_size} bytes"
    :stopped(:memory) => "the server ran out of memory"
    :stopped(:cpu) => "the signal took too long to measure"
    :stopped(:panic) => "the server hit a bug"
    :closed | :aborted => return
  }

  // This can't land in the middle of a line, since a write that was broken off fails the next.
  _ = Net.write(socket, reply.error(words).line())
  if reason is :stopped(:memory | :cpu | :panic) { wait_for_client(socket) }
}

// The listener resets a connection that was stopped, so a client that's still sending might never
// read why. This discards the rest of its signal, for as long as the listener allows.
fn wait_for_client(socket: net.Conn) {
  Net.shutdown(socket)
  var unused = List<u8>()
  while Net.read(socket, edit unused, max_line_size) is :ok(_) { unused.clear() }
}
