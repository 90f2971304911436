// The loop that owns the ledger. It never waits for a sensor, the receiver or the observer.
import tasks
import ./config { Config }
import ./console { Lines }
import ./desk { Desk }
import ./ledger { Ledger }
import ./polling { Airfield }
import ./sensors { Element }
import ./storage { Storage }
import ./wording

const tick = 1s

type Keeper {
  duty: Desk,
  book: Ledger,
  // This is none at first, since what a killed run wrote may not have reached the disk.
  saved: Ledger? = none,
  is_save_failing: Bool = false,
  news: List<Text> = [],                // what to tell the observer after the next save
  sources: Map<Element, Text> = Map(),  // what the observer was last told of each
}

// Runs until it's canceled.
pub fn run(office: Config, disk: Storage, take book: Ledger) {
  var keeper = Keeper { duty: office.new_desk(), book }
  with Airfield = office.new_sensors(), Lines = console.new_queue() {
    pollers = polling.start(office)
    _ = tasks.all(
      () => keeper.keep(disk),
      () => polling.keep_polling(pollers, office.poll_every.duration()),
      () => console.keep_printing(),
    )
  }
}

fn Keeper.keep(edit self, disk: Storage) {
  while not tasks.is_canceled() {
    @advance()
    as_cleanup(() => @save(disk))
    for line in replace(edit @news, []) { console.say(line) }
    _ = tasks.sleep(tick)
  }
}

fn Keeper.advance(edit self) {
  now = Clock.now()
  for element in Element.all {
    source = wording.source(element, Airfield.in_use(element, now))
    if @sources.get(element) != source { @news.push(source) }
    @sources[element] = source
  }

  progress = @duty.advance(edit @book, Airfield.weather(now), now)
  for sent in progress.issued { @news.push(wording.issued(sent)) }
  if progress.drafted is some(draft) { @news.push(wording.draft(draft)) }
}

// A save that fails is tried again at each tick.
fn Keeper.save(edit self, disk: Storage) {
  if @saved == @book { return }
  disk.save(@book) catch e {
    if not @is_save_failing or not @news.is_empty() {
      @news.push("NOT SAVED, so delivery is on hold: {e}")
    }

    @is_save_failing = true
    return
  }

  if @is_save_failing { @news.push("saved again, so delivery goes on") }
  @is_save_failing = false
  @saved = @book
}
