// The loop that owns the ledger. It never waits for a sensor, the receiver, the observer or the
// disk.
import client
import cores
import queue
import tasks
import web { Http }
import ./airfield { Airfield }
import ./bulletin { Bulletin }
import ./clerk { Clerk }
import ./config { Config }
import ./console { Lines }
import ./courier { Answer }
import ./ledger { Ledger }
import ./observer { Command }
import ./polling { FirstTries }
import ./sensors { Element }
import ./storage { Storage }
import ./wording

const tick = 1s

// News waits this long for a save, and then it's told with a warning.
const patience = 2s

// A stop waits this long for the disk.
const last_chance = 5s

type Event = answered(Bulletin, Answer) | typed(Command) | saved(Ledger) | not_saved(reason: Text)

locked port Events = queue.Queue<Event> { handle }
fn events(take request: queue.Request<Event>) -> queue.Response<Event> { Events.handle(request) }

shared port Parcels = queue.Queue<Bulletin> { handle }

fn parcels(take request: queue.Request<Bulletin>) -> queue.Response<Bulletin> {
  Parcels.handle(request)
}

locked port Copies = queue.Queue<Ledger> { handle }
fn copies(take request: queue.Request<Ledger>) -> queue.Response<Ledger> { Copies.handle(request) }

locked port LastCopy = queue.Queue<Ledger> { handle }

fn last_copy(take request: queue.Request<Ledger>) -> queue.Response<Ledger> {
  LastCopy.handle(request)
}

type Thread = bulletins | saving | printing

locked port Stopped = queue.Queue<Thread> { handle }

fn stopped(take request: queue.Request<Thread>) -> queue.Response<Thread> {
  Stopped.handle(request)
}

type Keeper {
  office: Config,
  clerk: Clerk,
  book: Ledger,
  // This is none at first, since what a killed run wrote may not have reached the disk.
  saved: Ledger? = none,
  unsaved_since: MonotonicTime? = none,  // set until the disk has caught up with `book`
  save_failure: Text? = none,
  is_warned: Bool = false,
  is_saving: Bool = false,
  is_delivering: Bool = false,
  news: List<Text> = [],  // what to tell the observer after the next save
}

// Runs until it's canceled, and then ends the program. Saving and printing each get a thread of
// their own, because a disk that hangs can stop every task on the thread that calls it.
pub fn run(office: Config, disk: Storage, book: Ledger) {
  with Lines = console.new_queue(),
      Events = queue.Queue<Event>.new(1),
      Copies = queue.Queue<Ledger>.new(1),
      LastCopy = queue.Queue<Ledger>.new(1),
      Stopped = queue.Queue<Thread>.new(Thread.all.size) {
    cores.each(Thread.all.size, core => {
      thread = Thread.all[core]
      match thread {
        :bulletins => keep_bulletins(office, book)
        :saving => keep_saving(disk)
        :printing => console.keep_printing()
      }

      _ = queue.try_put(stopped, thread)
      if thread is :bulletins { quit_when_stopped() }
    })
  }
}

// A thread that's stuck on the disk would never return, so the program doesn't wait for that.
fn quit_when_stopped() {
  tasks.uncanceled(last_chance, () => {
    for _ in Thread.all { _ = queue.pop(stopped) }
  })

  tasks.quit(0)
}

fn keep_bulletins(office: Config, take book: Ledger) {
  claim never uses files

  var keeper = Keeper { office, clerk: Clerk(office), book }
  pollers = polling.new_pollers(office)

  // The client's own log would block while nobody reads standard error.
  with Http = client.new_pool(quiet: true),
      Airfield = office.new_sensors(),
      FirstTries = queue.Queue<Element>.new(pollers.size),
      Parcels = queue.Queue<Bulletin>.new(1) {
    airfield.restore(office, keeper.book.roster)
    keeper.book.roster = airfield.copy_roster(office)
    _ = tasks.all(
      () => {
        // The first bulletin mustn't call a working sensor missing.
        polling.wait_for_first_tries(pollers)
        keeper.keep()
      },
      () => polling.keep_polling(pollers, office.poll_every.duration()),
      () => keep_delivering(config.url(office.deliver_to)),
      () => observer.keep_listening(command => { _ = queue.put(events, :typed(command)) }),
    )

    keeper.book.roster = airfield.copy_roster(office)
  }

  // The stop may have cut a save short. Whatever the observer was told of has either been saved, or
  // came with a warning, so there's nothing to add if this fails.
  if keeper.unsaved_since is not none or keeper.saved != keeper.book {
    _ = queue.try_put(last_copy, keeper.book)
  }

  queue.close(last_copy)
}

fn keep_saving(disk: Storage) {
  while queue.pop(copies) is :ok(book) {
    outcome = save(disk, book)
    if not queue.put(events, outcome) { break }

    // The keeper asks again at once after a failure.
    if outcome is :not_saved(_) and tasks.sleep(tick) is not :woke { break }
  }

  tasks.uncanceled(last_chance, () => {
    if queue.pop(last_copy) is :ok(book) { _ = save(disk, book) }
  })
}

fn save(disk: Storage, book: Ledger) -> Event {
  // A ledger only counts as saved once the disk has taken that very one.
  claim if result is :saved(on_disk) {
    any Storage.save(_, written) returned _ { written == on_disk }
  }

  disk.save(book) catch e { return :not_saved("{e}") }
  :saved(book)
}

fn keep_delivering(receiver: Url) {
  while queue.pop(parcels) is :ok(parcel) {
    answer = courier.deliver(receiver, parcel) else return
    if not queue.put(events, :answered(parcel, answer)) { return }
  }
}

fn Keeper.keep(edit self) {
  // Whatever could keep the loop waiting is done by another task.
  claim never uses files
  claim never uses network

  var next: tasks.Next<Event> = :not_yet
  while not tasks.is_canceled() {
    if next is :ok(event) { @handle(event) }
    @news.append(@clerk.look(edit @book))
    @start_save()
    @tell_news()
    @save_answers()
    if @next_parcel() is some(parcel) { @is_delivering = queue.try_put(parcels, parcel) }
    next = tasks.limit_waits(tick, () => queue.pop(events))
  }
}

fn Keeper.next_parcel(self) -> Bulletin? {
  // Only what's on disk is sent, so a crash can't give its number to another text.
  claim if result is some(parcel) { @saved is some(on_disk) and on_disk.outbox.first() == parcel }

  // Nothing that's saved waits while the courier is free, and nothing is handed to it twice at
  // once.
  claim if @saved == @book and not @is_delivering { result == @book.outbox.first() }
  claim if @is_delivering { result is none }

  parcel = try @book.outbox.first()
  if @is_delivering or @saved?.outbox.first() != parcel { none } else { parcel }
}

fn Keeper.handle(edit self, event: Event) {
  claim @saved == if event is :saved(on_disk) { on_disk } else { old @saved }

  match event {
    :answered(parcel, answer) => {
      @book.settle(parcel)
      @is_delivering = false
      @news.push(wording.answered(parcel, answer))
    }
    :typed(command) => @news.append(@clerk.answer(edit @book, @office, command))
    :saved(on_disk) => {
      @saved = on_disk
      @is_saving = false
      @save_failure = none
      if on_disk == @book { @unsaved_since = none }
    }
    :not_saved(reason) => {
      @is_saving = false
      @save_failure = reason
    }
  }
}

// One save is under way at a time, and the next takes in all that has changed meanwhile.
fn Keeper.start_save(edit self) {
  claim @book == old @book and @saved == old @saved
  claim if @unsaved_since is none { @saved == @book }

  if @unsaved_since is none and @saved != @book { @unsaved_since = Clock.monotonic() }
  if @unsaved_since is not none and not @is_saving { @is_saving = queue.try_put(copies, @book) }
}

// A sensor that's out may have a new answer during every save. So those wait until the disk has
// caught up and the news is told, or else that might never happen.
fn Keeper.save_answers(edit self) {
  if @unsaved_since is not none { return }
  @book.roster = airfield.copy_roster(@office)
  @start_save()
}

// The observer hears of a change once it's saved, or else with a warning that it isn't.
fn Keeper.tell_news(edit self) {
  since = @unsaved_since else {
    if @is_warned { console.say("saved again, so delivery goes on") }
    @is_warned = false
    for line in replace(edit @news, []) { console.say(line) }
    return
  }

  if @save_failure is none and Clock.monotonic() - since < patience { return }
  warning = "NOT SAVED, so delivery is on hold: {@save_failure else "the disk is slow"}"
  if not @is_warned and @news.is_empty() { console.say(warning) }
  @is_warned = true
  for line in replace(edit @news, []) { console.say_together([warning, line]) }
}
