// Takes each look at the weather, and carries out each of the observer's commands. It gives the
// rules the time and what the sensors show, and returns the lines to tell the observer.
import ./airfield { Airfield }
import ./config { Config }
import ./desk { Desk }
import ./ledger { Ledger }
import ./observer { Command }
import ./sensors { Element }
import ./wording

pub type Clerk {
  duty: Desk,
  sources: Map<Element, Text> = Map(),  // what the observer was last told of each
}

pub fn Clerk.new(office: Config) -> Clerk { Clerk { duty: office.new_desk() } }

pub fn Clerk.look(edit self, edit book: Ledger) -> List<Text> {
  now = Clock.now()
  is_first_look = @duty.lookout.last_look is none
  var lines = List<Text>()
  for element in Element.all {
    source = wording.source(element, Airfield.in_use(element, now))
    if @sources.get(element) != source { lines.push(source) }
    @sources[element] = source
  }

  (ended, progress) = @duty.observe(edit book, Airfield.weather(now), now)
  for ending in ended { lines.push(wording.no_longer_held(ending)) }
  for draft in progress.withdrawn { lines.push(wording.withdrawn(draft)) }
  for sent in progress.issued { lines.push(wording.issued(sent)) }
  if progress.drafted is some(draft) { lines.push(wording.draft(draft)) }
  if is_first_look or progress.drafted?.bulletin.kind == :routine { lines.append(reminders(book)) }
  lines
}

pub fn Clerk.answer(self, edit book: Ledger, office: Config, command: Command) -> List<Text> {
  @obey(edit book, office, command) catch refusal { ["refused: {refusal.message}"] }
}

fn Clerk.obey(self, edit book: Ledger, office: Config, command: Command) -> List<Text> {
  match command {
    :amend(number, changes) => [wording.draft(book.amend(number, changes))]
    :send(number) => book.send(number).map(sent => wording.issued(sent))
    :correct(number, changes) => [wording.issued(book.correct(number, changes))]
    :take_out(element, number) => {
      positions = airfield.take_out(office, element, number)
      book.roster = airfield.copy_roster(office)
      book.holds.note_sensor_out(element, Airfield.in_use(element, Clock.now()) is not none)
      positions.map(position => wording.out_of_service(element, position))
    }
    :put_back(element, number) => {
      positions = airfield.put_back(office, element, number, Clock.now())
      book.roster = airfield.copy_roster(office)
      positions.map(position => wording.back_in_service(element, position))
    }
    :hold(span, values) => {
      now = Clock.now()
      placed = @duty.hold(edit book, values, span, Airfield.weather(now), now)
      placed.map(hold => wording.held(hold))
    }
    :release(element) => [wording.no_longer_held(book.holds.release(element))]
    :status => @sources.values() + reminders(book) + wording.status(book)
  }
}

fn reminders(book: Ledger) -> List<Text> { wording.reminders(airfield.out_of_service(), book) }
