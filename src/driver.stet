// One running copy of a sign's driver. It talks in lines, on its standard input and output:
//
//     driver:     ready
//     slowsigns:  1 gondola closed; ridge open 15
//     driver:     ok 1
import error
import exec
import net
import streams
import tasks
import ./batches { Batch }
import ./config { SignConfig }

// How long a driver has to exit, before it's made to.
pub const grace = 2s

// This is far longer than any right answer. It stops a broken driver from filling the memory.
const max_answer_bytes = 4096

pub type Driver {
  child: exec.Child,
  input: net.ConnId,
  output: net.ConnId,
  answers: streams.LineReader,
  timeout: Duration,
  messages_sent: Int = 0,
}

// After any of these the driver has to be stopped, since nobody knows what its sign shows.
pub type Failure = not_started(LogLine) | quit | too_slow(Duration) | wrong_answer(Text) | canceled

pub Failure is Shown {
  fn text(self) -> LogLine {
    match self {
      :not_started(reason) => "the driver couldn't be started: {reason}"
      :quit => "the driver quit"
      :too_slow(timeout) => "the driver didn't answer within {timeout}"
      :wrong_answer(answer) => "the driver unexpectedly said {answer}"
      :canceled => "the driver was told to stop"
    }
  }
}

pub fn Driver.start(sign: SignConfig, log_pipe: net.ConnId) -> Driver {
  options = exec.Start {
    input: :pipe,
    output: :pipe,
    error: :conn(log_pipe),
    // Whatever the driver started ends with it. A leftover process could otherwise write an old
    // state to the sign after the next driver had written a newer one.
    group: :tree(0s),
    input_permit: exec.any_input(),
  }

  child = match exec.start(exec.any_program("sh", ["-c", sign.command]), options) {
    :started(started) => started
    :not_runnable => fail Failure.not_started("sh can't be run")
    :failed(cause) => fail Failure.not_started("{cause}")
  }

  input = Exec.stream(child, :input) else panic("the input is a pipe")
  output = Exec.stream(child, :output) else panic("the output is a pipe")
  answers = streams.LineReader.new_fail_fast(max_answer_bytes)
  Driver { child, input, output, answers, timeout: sign.timeout_seconds }
}

pub fn Driver.wait_until_ready(edit self) { @exchange("", "ready") }

// Returns once the driver has acknowledged the message.
pub fn Driver.deliver(edit self, message: Batch) {
  @messages_sent += 1
  @exchange(message_line(@messages_sent, message), "ok {@messages_sent}")
}

// Closures come first, for a driver that works through a message from left to right.
fn message_line(number: Int, message: Batch) -> Text {
  updates = (copy message).into_list().sorted_by(((_, update)) => update.state is not :closed)
  "{number} {updates.map(((lift, update)) => "{lift} {update.state.words()}").join("; ")}\n"
}

fn Driver.exchange(edit self, line: Str, expected: Str) {
  has_answer = tasks.limit_waits(@timeout, () => {
    if not line.is_empty() { @input.add(line) }
    @output.next_line(edit @answers)
  }) catch e {
    fail @failure_of(e)
  }

  if not has_answer { fail Failure.quit }
  if @answers.line() != expected { fail Failure.wrong_answer(@answers.line().utf8_lossy()) }
}

// Watches a driver that has nothing to do, until the task is canceled. Returns sooner if the driver
// quits or speaks out of turn.
pub fn Driver.watch(edit self) -> Failure? {
  has_spoken = @output.next_line(edit @answers) catch e {
    return if tasks.is_canceled() { none } else { @failure_of(e) }
  }

  if has_spoken { :wrong_answer(@answers.line().utf8_lossy()) } else { :quit }
}

fn Driver.failure_of(self, e: error.Error) -> Failure {
  if tasks.is_canceled() { return :canceled }
  match e.cause {
    :timed_out => :too_slow(@timeout)
    :long_line(..) => :wrong_answer("a line of over {max_answer_bytes} bytes")
    else => :quit
  }
}

// Returns once the driver and all that it started have ended.
pub fn Driver.stop(take self) -> exec.StopResult { exec.stop(@child, :term, grace) }

// Closes the driver's input, and lets it exit by itself before stopping it.
pub fn Driver.dismiss(take self) -> exec.StopResult {
  Net.close(@input)
  ending = tasks.limit_waits(grace, () => exec.wait_for_end(@child))
  if ending is :timed_out { @stop() } else { ending }
}
