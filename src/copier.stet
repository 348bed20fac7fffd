// A helper process that copies what it's given to a terminal, and waits there in the program's
// place. A write to a terminal that the program may not open itself, as after su, can't be kept
// from blocking, and would hold up every task.
import exec
import net

// After a failure, the next write starts another process.
pub type Copier { terminal: net.ConnId, child: exec.Child? }

// This doesn't wait for the first write, as the drivers may have used up the descriptors by then.
pub fn Copier.new(terminal: net.ConnId) -> Copier { Copier { terminal, child: start(terminal) } }

// Returns false if something was lost.
pub fn Copier.write(edit self, bytes: [u8]) -> Bool {
  child = (@child.take() else start(@terminal)) else return false
  if Net.write(input_of(child), bytes) is not :sent {
    _ = exec.stop(child, :kill, 0s)
    return false
  }

  @child = child
  true
}

// Waits until all has been copied or the task is canceled, and ends the process.
pub fn Copier.finish(edit self) {
  child = @child.take() else return
  Net.close(input_of(child))
  if exec.wait_for_end(child) is :timed_out { _ = exec.stop(child, :kill, 0s) }
}

fn start(terminal: net.ConnId) -> exec.Child? {
  options = exec.Start {
    input: :pipe,
    output: :conn(terminal),
    // Ctrl-C mustn't end it, since a driver may have something to say as it stops.
    group: :new_session,
    input_permit: exec.any_input(),
  }

  :started(child) = exec.start("cat -u", options) else return none
  child
}

fn input_of(child: exec.Child) -> net.ConnId {
  Exec.stream(child, :input) else panic("the input is a pipe")
}
