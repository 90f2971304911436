// Saves the ledger without making the keeper wait. The keeper's `Saver` hands copies to the thread
// that runs `keep_saving`, which reports each outcome to the inbox.
import queue
import tasks
import ./inbox { Event }
import ./ledger { Ledger }
import ./storage { Storage }

// A change that has gone unsaved for this long is overdue.
const patience = 2s

// The keeper asks again at once after a failure, so the saving thread pauses between tries.
const retry_pause = 1s

// A stop waits this long for the disk.
pub const last_chance = 5s

pub locked port Copies = queue.Queue<Ledger> { handle }
fn copies(take request: queue.Request<Ledger>) -> queue.Response<Ledger> { Copies.handle(request) }

pub locked port LastCopy = queue.Queue<Ledger> { handle }

fn last_copy(take request: queue.Request<Ledger>) -> queue.Response<Ledger> {
  LastCopy.handle(request)
}

pub type Saver {
  // This is none at first, since what a killed run wrote may not have reached the disk.
  pub readonly on_disk: Ledger? = none,
  pub readonly unsaved_since: MonotonicTime? = none,  // set until the disk has caught up
  failure: Text? = none,
  is_under_way: Bool = false,
}

pub type SaveStatus = caught_up | pending | overdue(reason: Text)

pub fn Saver.new() -> Saver { Saver {} }

pub fn Saver.is_caught_up(self) -> Bool { @unsaved_since is none }

pub fn Saver.status(self) -> SaveStatus {
  since = @unsaved_since else return :caught_up
  if @failure is some(reason) { return :overdue(reason) }
  if Clock.monotonic() - since < patience { :pending } else { :overdue("the disk is slow") }
}

// Starts a save if one is needed. One is under way at a time, and the next takes in all that has
// changed meanwhile.
pub fn Saver.start(edit self, book: Ledger) {
  claim @on_disk == old @on_disk
  claim if @unsaved_since is none { @on_disk == book }

  if @is_caught_up() and @on_disk != book { @unsaved_since = Clock.monotonic() }
  if not @is_caught_up() and not @is_under_way { @is_under_way = queue.try_put(copies, book) }
}

// `book` is the ledger as it is now, which may have changed since `written` was copied from it.
pub fn Saver.note_saved(edit self, written: Ledger, book: Ledger) {
  @on_disk = written
  @is_under_way = false
  @failure = none
  if written == book { @unsaved_since = none }
}

pub fn Saver.note_failure(edit self, reason: Text) {
  @is_under_way = false
  @failure = reason
}

// Asks for one last save, since the stop may have cut one short. Whatever the observer was told of
// has either been saved, or came with a warning, so there's nothing to add if this fails.
pub fn Saver.finish(self, book: Ledger) {
  if not @is_caught_up() or @on_disk != book { _ = queue.try_put(last_copy, book) }
  queue.close(last_copy)
}

// Runs until it's canceled, and then makes the last save.
pub fn keep_saving(disk: Storage) {
  while queue.pop(copies) is :ok(book) {
    outcome = save(disk, book)
    if not inbox.put(outcome) { break }
    if outcome is :not_saved(_) and tasks.sleep(retry_pause) is not :woke { break }
  }

  tasks.uncanceled(last_chance, () => {
    if queue.pop(last_copy) is :ok(book) { _ = save(disk, book) }
  })
}

fn save(disk: Storage, book: Ledger) -> Event {
  // A ledger only counts as saved once the disk has taken that very one.
  claim if result is :saved(on_disk) {
    any Storage.save(_, written) returned _ { written == on_disk }
  }

  disk.save(book) catch e { return :not_saved("{e}") }
  :saved(book)
}
