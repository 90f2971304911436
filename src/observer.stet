// The commands that the observer types.
import io
import tasks
import ./console
import ./groups { Change }
import ./sensors { Element }

pub type Command =
  | amend(number: Int, changes: List<Change>)
  | send(number: Int)
  | correct(number: Int, changes: List<Change>)
  | take_out(element: Element, number: Int)
  | put_back(element: Element, number: Int)
  | hold(span: Duration, values: List<Change>)
  | release(element: Element)
  | status

data Mistake { message: Text }

const usage = Mistake {
  message: "type amend N GROUPS, send N, correct N GROUPS, out ELEMENT N, in ELEMENT N, "
    + "hold TIME GROUPS, release ELEMENT or status",
}

fn parse(line: Str) -> Command {
  capitals = line.upper_ascii()
  words = capitals.words().list()
  match words {
    ["AMEND", number, _, ..] => :amend(parse_number(number), parse_changes(words[2..]))
    ["SEND", number] => :send(parse_number(number))
    ["CORRECT", number, _, ..] => :correct(parse_number(number), parse_changes(words[2..]))
    ["OUT", element, number] => :take_out(parse_element(element), parse_number(number))
    ["IN", element, number] => :put_back(parse_element(element), parse_number(number))
    ["HOLD", span, _, ..] => :hold(parse_span(span), parse_changes(words[2..]))
    ["RELEASE", element] => :release(parse_element(element))
    ["STATUS"] => :status
    else => fail usage
  }
}

fn parse_number(word: Str) -> Int { word.to_int() else fail usage }

fn parse_element(word: Str) -> Element {
  Element.from_name(word.lower_ascii())
    else fail Mistake { message: "{word} isn't wind, visibility or cloud" }
}

fn parse_span(word: Str) -> Duration {
  for (suffix, unit) in [("S", 1s), ("M", 1m), ("H", 1h)] {
    if word.strip_suffix(suffix)?.parse_digits(10) is some(count) { return unit * count }
  }

  fail Mistake { message: "{word} isn't a time like 90s, 20m or 2h" }
}

fn parse_changes(words: [Str]) -> List<Change> {
  groups.parse(words) catch bad {
    fail Mistake { message: "{bad.word} repeats a part, or isn't like 27015G28KT, 0800 or BKN005" }
  }
}

// Runs until standard input ends, or it's canceled.
pub fn keep_listening(obey: fn(take Command)) {
  io.each_stdin_line(bytes => {
    line = bytes.utf8_lossy()
    if line.is_blank() { return }
    command = parse(line) catch mistake { return console.say("refused: {mistake.message}") }
    if not tasks.is_canceled() { obey(command) }
  }) catch e {
    if not tasks.is_canceled() { console.say("no more commands can be read: {e}") }
  }
}

test "commands are read in either case" {
  expect parse(" amend 3  0800 ") == :amend(3, [:visibility(800)])
  expect parse("CORRECT 2 /////kt") == :correct(2, [:wind(none)])
  expect parse("send 4") == :send(4)
  expect parse("out Cloud 2") == :take_out(:cloud, 2)
  expect parse("IN wind 1") == :put_back(:wind, 1)
  expect parse(each("hold 7200s 0300", "hold 120m 0300", "HOLD 2H 0300"))
    == :hold(2h, [:visibility(300)])
  expect parse("release Wind") == :release(:wind)
}

test "a command with any mistake in it does nothing" {
  expect parse(
    each("amend 3", "amend 0800", "amend 3 0800 fog", "send", "send x", "send 3 0800")
  ) fails _
}

test "a sensor is named by its element and its number" {
  expect parse(each("out", "out wind", "out rain 1", "in 1 wind", "in wind 1 2")) fails _
}

test "a hold's time is a whole number and a unit" {
  expect parse("hold {each("10", "m", "1.5h", "-5m", "+5m", "500ms", "1h30m", "1d")} 0300") fails _
}

test "no line that's typed can crash the keeper" (word: Text) {
  _ = parse("amend 1 {word}{each("", "KT")}") catch _ {}
  _ = parse("hold {word}{each("", "h")} 0300") catch _ {}
}
