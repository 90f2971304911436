// The loop that owns the ledger. It never waits for a sensor, the receiver or the observer.
import queue
import tasks
import ./bulletin { Bulletin }
import ./config { Config }
import ./console { Lines }
import ./courier { Answer }
import ./desk { Desk }
import ./ledger { Ledger }
import ./observer { Command }
import ./polling { Airfield }
import ./sensors { Element }
import ./storage { Storage }
import ./wording

const tick = 1s

type Event = answered(Bulletin, Answer) | typed(Command)

shared port Events = queue.Queue<Event> { handle }
fn events(take request: queue.Request<Event>) -> queue.Response<Event> { Events.handle(request) }

shared port Parcels = queue.Queue<Bulletin> { handle }

fn parcels(take request: queue.Request<Bulletin>) -> queue.Response<Bulletin> {
  Parcels.handle(request)
}

type Keeper {
  duty: Desk,
  book: Ledger,
  // This is none at first, since what a killed run wrote may not have reached the disk.
  saved: Ledger? = none,
  is_save_failing: Bool = false,
  is_delivering: Bool = false,
  news: List<Text> = [],                // what to tell the observer after the next save
  sources: Map<Element, Text> = Map(),  // what the observer was last told of each
}

// Runs until it's canceled.
pub fn run(office: Config, disk: Storage, take book: Ledger) {
  var keeper = Keeper { duty: office.new_desk(), book }
  with Airfield = office.new_sensors(),
      Lines = console.new_queue(),
      Events = queue.Queue<Event>.new(1),
      Parcels = queue.Queue<Bulletin>.new(1) {
    pollers = polling.start(office)
    _ = tasks.all(
      () => keeper.keep(disk),
      () => polling.keep_polling(pollers, office.poll_every.duration()),
      () => keep_delivering(config.url(office.deliver_to)),
      () => observer.keep_listening(command => { _ = queue.put(events, :typed(command)) }),
      () => console.keep_printing(),
    )
  }
}

fn keep_delivering(receiver: Url) {
  while queue.pop(parcels) is :ok(parcel) {
    answer = courier.deliver(receiver, parcel) else return
    if not queue.put(events, :answered(parcel, answer)) { return }
  }
}

fn Keeper.keep(edit self, disk: Storage) {
  // Whatever could keep the loop waiting is done by another task.
  claim never uses files
  claim never uses network

  var next: tasks.Next<Event> = :not_yet
  while not tasks.is_canceled() {
    if next is :ok(event) { @handle(event) }
    @advance()
    as_cleanup(() => @save(disk))
    for line in replace(edit @news, []) { console.say(line) }
    if @next_parcel() is some(parcel) { @is_delivering = queue.try_put(parcels, parcel) }
    next = tasks.limit_waits(tick, () => queue.pop(events))
  }
}

fn Keeper.next_parcel(self) -> Bulletin? {
  // Only what's on disk is sent, so a crash can't give its number to another text.
  claim if result is some(parcel) { @saved is some(on_disk) and on_disk.outbox.first() == parcel }

  // Nothing that's saved waits while the courier is free, and nothing is handed to it twice at
  // once.
  claim if @saved == @book and not @is_delivering { result == @book.outbox.first() }
  claim if @is_delivering { result is none }

  if @is_delivering or @saved != @book { none } else { @book.outbox.first() }
}

fn Keeper.handle(edit self, event: Event) {
  match event {
    :answered(parcel, answer) => {
      @book.settle(parcel)
      @is_delivering = false
      @news.push(wording.answered(parcel, answer))
    }
    :typed(command) => @obey(command) catch refusal { @news.push("refused: {refusal.message}") }
  }
}

fn Keeper.obey(edit self, command: Command) {
  match command {
    :amend(number, changes) => @news.push(wording.draft(@book.amend(number, changes)))
    :send(number) => @news.append(@book.release(number).map(sent => wording.issued(sent)))
    :correct(number, changes) => @news.push(wording.issued(@book.correct(number, changes)))
    :status => @news.append(@sources.values() + wording.status(@book))
  }
}

fn Keeper.advance(edit self) {
  now = Clock.now()
  for element in Element.all {
    source = wording.source(element, Airfield.in_use(element, now))
    if @sources.get(element) != source { @news.push(source) }
    @sources[element] = source
  }

  progress = @duty.advance(edit @book, Airfield.weather(now), now)
  for sent in progress.issued { @news.push(wording.issued(sent)) }
  if progress.drafted is some(draft) { @news.push(wording.draft(draft)) }
}

// A save that fails is tried again at each tick.
fn Keeper.save(edit self, disk: Storage) {
  // A ledger only counts as saved once the disk has taken that very one.
  claim @book == old @book
  claim @saved == old @saved
    or (@saved == @book and any Storage.save(_, written) returned _ { written == @book })

  if @saved == @book { return }
  disk.save(@book) catch e {
    if not @is_save_failing or not @news.is_empty() {
      console.say("NOT SAVED, so delivery is on hold: {e}")
    }

    @is_save_failing = true
    return
  }

  if @is_save_failing { console.say("saved again, so delivery goes on") }
  @is_save_failing = false
  @saved = @book
}
