// The loop that owns the ledger. It never waits for a sensor, the receiver, the observer or the
// disk.
import client
import cores
import queue
import tasks
import web { Http }
import ./airfield { Airfield }
import ./bulletin { Bulletin }
import ./clerk { Clerk }
import ./config { Config }
import ./console { Lines }
import ./courier
import ./inbox { Event, Events }
import ./ledger { Ledger }
import ./news { News }
import ./observer
import ./polling { FirstTries }
import ./saving { Copies, LastCopy, Saver }
import ./sensors { Element }
import ./storage { Storage }
import ./wording

const tick = 1s

shared port Parcels = queue.Queue<Bulletin> { handle }

fn parcels(take request: queue.Request<Bulletin>) -> queue.Response<Bulletin> {
  Parcels.handle(request)
}

type Thread = bulletins | saving | printing

locked port Stopped = queue.Queue<Thread> { handle }

fn stopped(take request: queue.Request<Thread>) -> queue.Response<Thread> {
  Stopped.handle(request)
}

type Keeper {
  office: Config,
  clerk: Clerk,
  book: Ledger,
  saver: Saver = Saver.new(),
  news: News = News.new(),
  is_delivering: Bool = false,
}

// Runs until it's canceled, and then ends the program. Saving and printing each get a thread of
// their own, because a disk that hangs can stop every task on the thread that calls it.
pub fn run(office: Config, disk: Storage, book: Ledger) {
  with Lines = console.new_queue(),
      Events = queue.Queue<Event>.new(1),
      Copies = queue.Queue<Ledger>.new(1),
      LastCopy = queue.Queue<Ledger>.new(1),
      Stopped = queue.Queue<Thread>.new(Thread.all.size) {
    cores.each(Thread.all.size, core => {
      thread = Thread.all[core]
      match thread {
        :bulletins => keep_bulletins(office, book)
        :saving => saving.keep_saving(disk)
        :printing => console.keep_printing()
      }

      _ = queue.try_put(stopped, thread)
      if thread is :bulletins { quit_when_stopped() }
    })
  }
}

// A thread that's stuck on the disk would never return, so the program doesn't wait for that.
fn quit_when_stopped() {
  tasks.uncanceled(saving.last_chance, () => {
    for _ in Thread.all { _ = queue.pop(stopped) }
  })

  tasks.quit(0)
}

fn keep_bulletins(office: Config, take book: Ledger) {
  claim never uses files

  var keeper = Keeper { office, clerk: Clerk(office), book }
  pollers = polling.new_pollers(office)

  // The client's own log would block while nobody reads standard error.
  with Http = client.new_pool(quiet: true),
      Airfield = office.new_sensors(),
      FirstTries = queue.Queue<Element>.new(pollers.size),
      Parcels = queue.Queue<Bulletin>.new(1) {
    airfield.restore(office, keeper.book.roster)
    keeper.book.roster = airfield.copy_roster(office)
    _ = tasks.all(
      () => {
        // The first bulletin mustn't call a working sensor missing.
        polling.wait_for_first_tries(pollers)
        keeper.keep()
      },
      () => polling.keep_polling(pollers, office.poll_every.duration()),
      () => keep_delivering(config.url(office.deliver_to)),
      () => observer.keep_listening(command => { _ = inbox.put(:typed(command)) }),
    )

    keeper.book.roster = airfield.copy_roster(office)
  }

  keeper.saver.finish(keeper.book)
}

fn keep_delivering(receiver: Url) {
  while queue.pop(parcels) is :ok(parcel) {
    answer = courier.deliver(receiver, parcel) else return
    if not inbox.put(:answered(parcel, answer)) { return }
  }
}

fn Keeper.keep(edit self) {
  // Whatever could keep the loop waiting is done by another task.
  claim never uses files
  claim never uses network

  var next: tasks.Next<Event> = :not_yet
  while not tasks.is_canceled() {
    if next is :ok(event) { @handle(event) }
    @news.add(@clerk.look(edit @book))
    @saver.start(@book)
    @news.tell(@saver.status())
    @save_answers()
    if @next_parcel() is some(parcel) { @is_delivering = queue.try_put(parcels, parcel) }
    next = inbox.next(tick)
  }
}

fn Keeper.next_parcel(self) -> Bulletin? {
  // Only what's on disk is sent, so a crash can't give its number to another text.
  claim if result is some(parcel) {
    @saver.on_disk is some(on_disk) and on_disk.outbox.first() == parcel
  }

  // Nothing that's saved waits while the courier is free, and nothing is handed to it twice at
  // once.
  claim if @saver.on_disk == @book and not @is_delivering { result == @book.outbox.first() }
  claim if @is_delivering { result is none }

  parcel = try @book.outbox.first()
  if @is_delivering or @saver.on_disk?.outbox.first() != parcel { none } else { parcel }
}

fn Keeper.handle(edit self, event: Event) {
  claim @saver.on_disk == if event is :saved(on_disk) { on_disk } else { old @saver.on_disk }

  match event {
    :answered(parcel, answer) => {
      @book.settle(parcel)
      @is_delivering = false
      @news.add([wording.answered(parcel, answer)])
    }
    :typed(command) => @news.add(@clerk.answer(edit @book, @office, command))
    :saved(on_disk) => @saver.note_saved(on_disk, @book)
    :not_saved(reason) => @saver.note_failure(reason)
  }
}

// A sensor that's out may have a new answer during every save. So those wait until the disk has
// caught up and the news is told, or else that might never happen.
fn Keeper.save_answers(edit self) {
  if not @saver.is_caught_up() { return }
  @book.roster = airfield.copy_roster(@office)
  @saver.start(@book)
}
