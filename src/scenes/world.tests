// The pretend sensors and receiver that a scene's program talks to.
import server/scenarios { FakeResponse, PeerRequest, Peers }
import ../limits { Measure }

with scenarios, Peers = World {}

pub type Layers = List<(Int, Int)>  // oktas and feet

// The receiver, and the sensors at two sites.
pub shared type World {
  pub knots: List<Int> = [12],  // The sensor reads each in turn, over and over.
  pub wind_readings: Size = 0,
  pub gust: Int? = none,     // It lasts for one reading.
  pub metres: Int = 20_000,  // A sensor that reads -1 is failing.
  pub backup_metres: Int = 7000,
  pub skies: List<Layers> = [[(6, 2500)]],  // These are read in turn too.
  pub cloud_readings: Size = 0,
  pub frozen_at: Moment? = none,  // If it's set, the main site gives every reading this date.
  pub keys: Set<Text> = Set(),
  pub received: Map<(Int, Int), Text> = Map(),
  pub first_status: u16 = 201,  // the answer to bulletin 1
  pub withdrawn: Int? = none,   // a number that must never arrive
}

pub World is Peers {
  fn respond(edit self, request: PeerRequest) -> FakeResponse {
    is_backup = request.peer == "backup"
    fields: Text = match request.route {
      ["GET", "wind"] => "\"degrees\": 268, \"knots\": {@read_knots()}"
      ["GET", "visibility"] => "\"metres\": {if is_backup { @backup_metres } else { @metres }}"
      ["GET", "cloud"] => "\"layers\": [{@read_layers()}]"
      ["POST", "bulletins"] => return @receive(request)
      else => return FakeResponse { status: 404 }
    }

    at = if is_backup { request.at } else { @frozen_at else request.at }
    FakeResponse { body: "\{\"at\": \"{at}\", {fields}\}" }
  }
}

fn World.receive(edit self, request: PeerRequest) -> FakeResponse {
  number = request.int_at("number")
  correction = request.int_at("correction")
  text = request.text_at("text")
  is_new = @keys.add(request.header("idempotency-key") else panic("each try has a key"))

  // A repeat has the same key and the same text, and nothing arrives ahead of its turn.
  expect @received.get((number, correction)) == if is_new { none } else { text }
  expect number != @withdrawn
  for earlier in 1..number { expect earlier == @withdrawn or @received.has((earlier, 0)) }
  expect correction == 0 or @received.has((number, correction - 1))
  @received[(number, correction)] = text
  FakeResponse { status: if number == 1 { @first_status } else { 201 } }
}

fn World.read_knots(edit self) -> Int {
  next = @knots[@wind_readings % @knots.size]
  @wind_readings += 1
  @gust.take() else next
}

fn World.read_layers(edit self) -> Text {
  layers = @skies[@cloud_readings % @skies.size]
  @cloud_readings += 1
  layers.map(((oktas, feet)) => "\{\"oktas\": {oktas}, \"feet\": {feet}\}").join(", ")
}

pub fn World.set(edit self, measure: Measure, value: Int) {
  match measure {
    :wind_knots => @knots = [value]
    :gust_knots => @gust = value
    :visibility_metres => @metres = value
    :ceiling_feet => @skies = [[(6, value)]]
  }
}

pub fn set_visibility(metres: Int) {
  Peers.metres = metres
  Peers.backup_metres = metres
}

// The sensors show 27008KT and SCT025, and both of those for visibility read `metres`.
pub fn set_quiet_day(metres: Int) {
  Peers.knots = [8]
  Peers.skies = [[(4, 2500)]]
  set_visibility(metres)
}
