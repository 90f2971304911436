// Keeps reading every sensor, each in a task of its own, so one that hangs delays no other.
import tasks
import ./config { Config }
import ./console
import ./feed
import ./sensors { Element, Sensors }

pub shared port Airfield = Sensors { record, in_use, weather }

pub type Poller { element: Element, position: Size, address: Url, is_failing: Bool = false }

// Tries every sensor once, so that the first bulletin doesn't call a working one missing.
pub fn start(office: Config) -> List<Poller> {
  var pollers = List<Poller>()
  for element in Element.all {
    for position, address in office.addresses(element) {
      pollers.push(Poller { element, position, address: config.url(address) })
    }
  }

  tasks.each(edit pollers, (_, poller) => poller.poll())
  pollers
}

// Runs until it's canceled.
pub fn keep_polling(pollers: [Poller], interval: Duration) {
  tasks.each_index(pollers.size, index => {
    var poller = copy pollers[index]
    while tasks.sleep(interval) is :woke { poller.poll() }
  })
}

fn Poller.poll(edit self) {
  name = "{@element} sensor {@position + 1}"
  @take_reading() catch fault {
    if not @is_failing and not tasks.is_canceled() {
      console.say("{name} is failing: {fault.reason}")
    }

    @is_failing = true
    return
  }

  if @is_failing { console.say("{name} works again") }
  @is_failing = false
}

fn Poller.take_reading(self) {
  reading = feed.read(@element, @address)
  if not Airfield.record(@position, reading, Clock.now()) {
    fail feed.Fault { reason: "its reading is dated {reading.at}" }
  }
}
