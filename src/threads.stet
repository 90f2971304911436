// Starts the program's threads and tasks, with the queues between them, and stops them.
import client
import cores
import queue
import tasks
import web { Http }
import ./airfield { Airfield }
import ./bulletin { Bulletin }
import ./config { Config }
import ./console { Lines }
import ./courier { Parcels }
import ./inbox { Event, Events }
import ./keeper { Keeper }
import ./ledger { Ledger }
import ./observer
import ./polling { FirstTries }
import ./saving { Copies, LastCopy }
import ./sensors { Element }
import ./storage { Storage }

type Thread = bulletins | saving | printing

locked port Stopped = queue.Queue<Thread> { handle }

fn stopped(take request: queue.Request<Thread>) -> queue.Response<Thread> {
  Stopped.handle(request)
}

// Runs until it's canceled, and then ends the program. Saving and printing each get a thread of
// their own, because a disk that hangs can stop every task on the thread that calls it.
pub fn run(office: Config, disk: Storage, book: Ledger) {
  with Lines = console.new_queue(),
      Events = queue.Queue<Event>.new(1),
      Copies = queue.Queue<Ledger>.new(1),
      LastCopy = queue.Queue<Ledger>.new(1),
      Stopped = queue.Queue<Thread>.new(Thread.all.size) {
    cores.each(Thread.all.size, core => {
      thread = Thread.all[core]
      match thread {
        :bulletins => keep_bulletins(office, book)
        :saving => saving.keep_saving(disk)
        :printing => console.keep_printing()
      }

      _ = queue.try_put(stopped, thread)
      if thread is :bulletins { quit_when_stopped() }
    })
  }
}

// A thread that's stuck on the disk would never return, so the program doesn't wait for that.
fn quit_when_stopped() {
  tasks.uncanceled(saving.last_chance, () => {
    for _ in Thread.all { _ = queue.pop(stopped) }
  })

  tasks.quit(0)
}

fn keep_bulletins(office: Config, take book: Ledger) {
  claim never uses files

  pollers = polling.new_pollers(office)

  // The client's own log would block while nobody reads standard error.
  with Http = client.new_pool(quiet: true),
      Airfield = office.new_sensors(),
      FirstTries = queue.Queue<Element>.new(pollers.size),
      Parcels = queue.Queue<Bulletin>.new(1) {
    var keeper = Keeper.start(office, book)
    _ = tasks.all(
      () => {
        // The first bulletin mustn't call a working sensor missing.
        polling.wait_for_first_tries(pollers)
        keeper.keep()
      },
      () => polling.keep_polling(pollers, office.poll_every.duration()),
      () => courier.keep_delivering(config.url(office.deliver_to)),
      () => observer.keep_listening(command => { _ = inbox.put(:typed(command)) }),
    )

    keeper.finish()
  }
}
