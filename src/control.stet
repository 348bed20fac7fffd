// The Unix socket on which operators ask for the status. Whoever connects is sent the report.
import error
import net
import tasks
import ./live { Live }
import ./status

const time_limit = 5s
const max_callers_at_once = 16

// Answers callers until the task is canceled.
pub fn serve(listener: net.Conn, names: [Text]) {
  tasks.workers(
    max_tasks: max_callers_at_once,
    () => listener.next_client(),
    caller => {
      report = status.report(Live.snapshot(), names, Clock.monotonic())

      // A caller that has gone, or won't read, harms nobody else.
      tasks.limit_waits(time_limit, () => caller.add("{report}{end_mark}")) catch _ {}
    },
  )
}

// This follows the report, so that one that was cut short can't hide a sign's mistakes.
const end_mark = ".\n"

// Returns the report of the program that's listening on the socket.
pub fn ask(socket: Path) -> List<u8> {
  var answer = List<u8>()
  tasks.limit_waits(time_limit, () => {
    connection = net.connect_at(socket)
    while connection.next() is some(bytes) { answer.extend(bytes) }
  })

  if not answer.ends_with("\n{end_mark}") { fail error.other("the report was cut short") }
  copy answer[..answer.size - end_mark.size]
}
