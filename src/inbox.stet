// The one queue by which the courier, the observer and the saving thread reach the keeper.
import queue
import tasks
import ./bulletin { Bulletin }
import ./courier { Answer }
import ./ledger { Ledger }
import ./observer { Command }

pub type Event =
  | answered(Bulletin, Answer)
  | typed(Command)
  | saved(Ledger)
  | not_saved(reason: Text)

pub locked port Events = queue.Queue<Event> { handle }
fn events(take request: queue.Request<Event>) -> queue.Response<Event> { Events.handle(request) }

// Waits for room. Returns false if it's canceled first.
pub fn put(take event: Event) -> Bool { queue.put(events, event) }

pub fn next(longest_wait: Duration) -> tasks.Next<Event> {
  tasks.limit_waits(longest_wait, () => queue.pop(events))
}
