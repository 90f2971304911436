// The commands that the observer types.
import io
import tasks
import ./console
import ./groups { Change }

pub type Command =
  | amend(number: Int, changes: List<Change>)
  | send(number: Int)
  | correct(number: Int, changes: List<Change>)
  | status

data Mistake { message: Text }

const usage = Mistake { message: "type amend N GROUPS, send N, correct N GROUPS or status" }

fn parse(line: Str) -> Command {
  capitals = line.upper_ascii()
  words = capitals.words().list()
  match words {
    ["AMEND", number, _, ..] => :amend(parse_number(number), parse_changes(words[2..]))
    ["SEND", number] => :send(parse_number(number))
    ["CORRECT", number, _, ..] => :correct(parse_number(number), parse_changes(words[2..]))
    ["STATUS"] => :status
    else => fail usage
  }
}

fn parse_number(word: Str) -> Int { word.to_int() else fail usage }

fn parse_changes(words: [Str]) -> List<Change> {
  groups.parse(words) catch bad {
    fail Mistake { message: "{bad.word} repeats a part, or isn't like 27015G28KT, 0800 or BKN005" }
  }
}

// Runs until standard input ends, or it's canceled.
pub fn keep_listening(obey: fn(take Command)) {
  io.each_stdin_line(bytes => {
    line = bytes.utf8_lossy()
    if line.is_blank() { return }
    command = parse(line) catch mistake { return console.say("refused: {mistake.message}") }
    if not tasks.is_canceled() { obey(command) }
  }) catch e {
    if not tasks.is_canceled() { console.say("no more commands can be read: {e}") }
  }
}

test "commands are read in either case" {
  expect parse(" amend 3  0800 ") == :amend(3, [:visibility(800)])
  expect parse("CORRECT 2 /////kt") == :correct(2, [:wind(none)])
  expect parse("send 4") == :send(4)
}

test "a command with any mistake in it does nothing" {
  expect parse(
    each("amend 3", "amend 0800", "amend 3 0800 fog", "send", "send x", "send 3 0800")
  ) fails _
}

test "no line that's typed can crash the keeper" (word: Text) {
  _ = parse("amend 1 {word}{each("", "KT")}") catch _ {}
}
