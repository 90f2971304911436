// The loop that owns the ledger. It never waits for a sensor, the receiver or the observer.
import tasks
import ./config { Config }
import ./console { Lines }
import ./desk { Desk }
import ./ledger { Ledger }
import ./polling { Airfield }
import ./sensors { Element }
import ./wording

const tick = 1s

type Keeper {
  duty: Desk,
  book: Ledger,
  sources: Map<Element, Text> = Map(),  // what the observer was last told of each
}

// Runs until it's canceled.
pub fn run(office: Config) {
  var keeper = Keeper { duty: office.new_desk(), book: Ledger.new() }
  with Airfield = office.new_sensors(), Lines = console.new_queue() {
    pollers = polling.start(office)
    _ = tasks.all(
      () => keeper.keep(),
      () => polling.keep_polling(pollers, office.poll_every.duration()),
      () => console.keep_printing(),
    )
  }
}

fn Keeper.keep(edit self) {
  while not tasks.is_canceled() {
    @advance()
    _ = tasks.sleep(tick)
  }
}

fn Keeper.advance(edit self) {
  now = Clock.now()
  for element in Element.all {
    source = wording.source(element, Airfield.in_use(element, now))
    if @sources.get(element) != source { console.say(source) }
    @sources[element] = source
  }

  progress = @duty.advance(edit @book, Airfield.weather(now), now)
  for sent in progress.issued { console.say(wording.issued(sent)) }
  if progress.drafted is some(draft) { console.say(wording.draft(draft)) }
}
