// Delivers bulletins to the receiver over HTTP, one at a time.
import backoff
import json
import queue
import tasks
import web
import ./bulletin { Bulletin }
import ./console
import ./inbox
import ./wording

const timeout = 10s
const first_pause = 1s
const longest_pause = 30s

pub type Answer = accepted | rejected(status: u16)

pub shared port Parcels = queue.Queue<Bulletin> { handle }

fn parcels(take request: queue.Request<Bulletin>) -> queue.Response<Bulletin> {
  Parcels.handle(request)
}

// Returns whether the courier took it.
pub fn hand_over(take parcel: Bulletin) -> Bool { queue.try_put(parcels, parcel) }

// Runs until it's canceled.
pub fn keep_delivering(receiver: Url) {
  while queue.pop(parcels) is :ok(parcel) {
    answer = deliver(receiver, parcel) else return
    if not inbox.put(:answered(parcel, answer)) { return }
  }
}

// Only 400, 413 and 422 blame the bulletin itself. Any other failure would hit the next one too.
fn answer_of(status: u16) -> Answer? {
  match status {
    200..=299 => :accepted
    400 | 413 | 422 => :rejected(status)
    else => none
  }
}

// Tries until the receiver answers. Returns none if it's canceled first.
fn deliver(receiver: Url, parcel: Bulletin) -> Answer? {
  claim if result is some(answer) {
    any post(_, posted) returned outcome {
      posted == parcel
        and outcome.status() is some(status)
        and if answer is :accepted { 200 <= status < 300 } else { status is 400 | 413 | 422 }
    }
  }

  var failures = 0
  loop {
    outcome = post(receiver, parcel)
    if outcome.status() is some(status) and answer_of(status) is some(answer) { return answer }
    if tasks.is_canceled() { return none }

    failures += 1
    pause = backoff.delay_after(failures, first_pause, longest_pause)
    console.say(
      "{wording.version(parcel)} isn't delivered yet, next try in {pause}: {outcome.describe()}"
    )
    if tasks.sleep(pause) is not :woke { return none }
  }
}

// The key is the same at each try, even after a restart, so the receiver can drop a repeat. It has
// the time in it because numbers start again in a new folder.
fn post(receiver: Url, parcel: Bulletin) -> web.SendResult {
  key = "{parcel.station}-{parcel.observed_at.seconds()}-{parcel.number}-{parcel.correction}"
  body = json.object()
    .put("station", parcel.station)
    .put("number", parcel.number)
    .put("correction", parcel.correction)
    .put("text", parcel.text())
    .finish()

  web.send(receiver, web.Request {
    method: "POST",
    headers: [("idempotency-key", key)],
    body: :json(body),
    timeout,
    status_only: true,
  })
}
