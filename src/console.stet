// Tells the observer what's happening. A console that nobody reads never holds up the bulletins.
import io
import printf
import queue
import tasks
import time

// Messages beyond these are dropped.
const max_unread_messages = 10_000

pub locked port Lines = queue.Queue<Text> { handle }

pub fn new_queue() -> queue.Queue<Text> { queue.Queue<Text>.new(max_unread_messages) }

fn lines(take request: queue.Request<Text>) -> queue.Response<Text> { Lines.handle(request) }

pub fn say(line: Str) { say_together(["{line}"]) }

// The lines are written as one message, so none is seen without those before it. Keep it short: a
// pipe may take just part of a long one, and a stop then counts as a failure to write.
pub fn say_together(message: [Text]) {
  stamp = time.Timestamp.of(Clock.now().round_down(1s))
  stamped = message.map(line => "{stamp} {printf.replace_control_chars(line)}\n")
  _ = queue.try_put(lines, stamped.join(""))
}

// Runs until it's canceled. Output that can't be written is lost, and the work goes on.
pub fn keep_printing() {
  while not tasks.is_canceled() and queue.pop(lines) is :ok(line) {
    io.write_stdout(line) catch _ {}
  }
}
