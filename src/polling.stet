// Keeps reading every sensor, each in a task of its own, so one that hangs delays no other.
import queue
import tasks
import ./airfield { Airfield }
import ./config { Config }
import ./console
import ./feed
import ./sensors { Element }

// Each poller puts its sensor's kind here, once its first try is over.
pub shared port FirstTries = queue.Queue<Element> { handle }

fn first_tries(take request: queue.Request<Element>) -> queue.Response<Element> {
  FirstTries.handle(request)
}

// A URL that's listed twice has one poller, so each of its positions hears all that it answers.
pub type Poller { element: Element, positions: List<Size>, address: Url, is_failing: Bool = false }

pub fn new_pollers(office: Config) -> List<Poller> {
  var pollers = List<Poller>()
  for element in Element.all {
    for position, address in office.addresses(element) {
      positions = office.positions(element, address)
      if positions.first() != position { continue }
      pollers.push(Poller { element, positions, address: config.url(address) })
    }
  }

  pollers
}

// Runs until it's canceled.
pub fn keep_polling(pollers: [Poller], interval: Duration) {
  tasks.each_index(pollers.size, index => {
    var poller = copy pollers[index]
    poller.poll()
    _ = queue.put(first_tries, poller.element)
    while tasks.sleep(interval) is :woke { poller.poll() }
  })
}

// Returns once every sensor has answered or failed, or if it's canceled.
pub fn wait_for_first_tries(pollers: [Poller]) {
  for _ in pollers {
    if queue.pop(first_tries) is not :ok(_) { return }
  }
}

fn Poller.poll(edit self) {
  @take_reading() catch fault {
    if not @is_failing and not tasks.is_canceled() { @say("is failing: {fault.reason}") }

    @is_failing = true
    return
  }

  if @is_failing { @say("works again") }
  @is_failing = false
}

fn Poller.say(self, news: Str) {
  for position in @positions { console.say("{@element} sensor {position + 1} {news}") }
}

fn Poller.take_reading(self) {
  asked = Clock.monotonic()
  reading = feed.read(@element, @address)
  now = Clock.now()
  verdicts = @positions.map(position => Airfield.record(position, reading, now, asked))
  if verdicts.has(:not_fresh) {
    fail feed.Fault { reason: "its reading is dated {reading.at}" }
  }
}
