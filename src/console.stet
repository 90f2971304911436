// Tells the observer what's happening. A console that nobody reads never holds up the bulletins.
import io
import printf
import queue
import tasks
import time

// Lines beyond these are dropped.
const max_unread_lines = 10_000

pub shared port Lines = queue.Queue<Text> { handle }

pub fn new_queue() -> queue.Queue<Text> { queue.Queue<Text>.new(max_unread_lines) }

fn lines(take request: queue.Request<Text>) -> queue.Response<Text> { Lines.handle(request) }

pub fn say(message: Str) {
  stamp = time.Timestamp.of(Clock.now().round_down(1s))
  _ = queue.try_put(lines, "{stamp} {printf.replace_control_chars(message)}\n")
}

// Runs until it's canceled. Output that can't be written is lost, and the work goes on.
pub fn keep_printing() {
  while not tasks.is_canceled() and queue.pop(lines) is :ok(line) {
    io.write_stdout(line) catch _ {}
  }
}
