// The loop that owns the ledger. At each event, and at least once a second, it has the clerk look
// at the weather, and passes on what's to be saved, told and delivered. It never waits for a
// sensor, the receiver, the observer or the disk.
import tasks
import ./airfield
import ./bulletin { Bulletin }
import ./clerk { Clerk }
import ./config { Config }
import ./courier
import ./inbox { Event }
import ./ledger { Ledger }
import ./news { News }
import ./saving { Saver }
import ./wording

const tick = 1s

pub type Keeper {
  office: Config,
  clerk: Clerk,
  book: Ledger,
  saver: Saver = Saver.new(),
  news: News = News.new(),
  is_delivering: Bool = false,
}

// Gives the sensors back what the ledger saved of them, so call it before any is polled.
pub fn Keeper.start(office: Config, take book: Ledger) -> Keeper {
  airfield.restore(office, book.roster)
  book.roster = airfield.copy_roster(office)
  Keeper { office, clerk: Clerk(office), book }
}

// Hands over whatever is unsaved. Call it once the sensors are no longer polled.
pub fn Keeper.finish(edit self) {
  @book.roster = airfield.copy_roster(@office)
  @saver.finish(@book)
}

// Runs until it's canceled.
pub fn Keeper.keep(edit self) {
  // Whatever could keep the loop waiting is done by another task.
  claim never uses files
  claim never uses network

  var next: tasks.Next<Event> = :not_yet
  while not tasks.is_canceled() {
    if next is :ok(event) { @handle(event) }
    @news.add(@clerk.look(edit @book))
    @saver.start(@book)
    @news.tell(@saver.status())
    @save_answers()
    if @next_parcel() is some(parcel) { @is_delivering = courier.hand_over(parcel) }
    next = inbox.next(tick)
  }
}

fn Keeper.next_parcel(self) -> Bulletin? {
  // Only what's on disk is sent, so a crash can't give its number to another text.
  claim if result is some(parcel) {
    @saver.on_disk is some(on_disk) and on_disk.outbox.first() == parcel
  }

  // Nothing that's saved waits while the courier is free, and nothing is handed to it twice at
  // once.
  claim if @saver.on_disk == @book and not @is_delivering { result == @book.outbox.first() }
  claim if @is_delivering { result is none }

  parcel = try @book.outbox.first()
  if @is_delivering or @saver.on_disk?.outbox.first() != parcel { none } else { parcel }
}

fn Keeper.handle(edit self, event: Event) {
  claim @saver.on_disk == if event is :saved(on_disk) { on_disk } else { old @saver.on_disk }

  match event {
    :answered(parcel, answer) => {
      @book.settle(parcel)
      @is_delivering = false
      @news.add([wording.answered(parcel, answer)])
    }
    :typed(command) => @news.add(@clerk.answer(edit @book, @office, command))
    :saved(on_disk) => @saver.note_saved(on_disk, @book)
    :not_saved(reason) => @saver.note_failure(reason)
  }
}

// A sensor that's out may have a new answer during every save. So those wait until the disk has
// caught up and the news is told, or else that might never happen.
fn Keeper.save_answers(edit self) {
  if not @saver.is_caught_up() { return }
  @book.roster = airfield.copy_roster(@office)
  @saver.start(@book)
}
