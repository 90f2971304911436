// The observer hears of a change once it's saved, or else with a warning that it isn't.
import ./console
import ./saving { SaveStatus }

pub type News { untold: List<Text> = [], is_warned: Bool = false }

pub fn News.new() -> News { News {} }

pub fn News.add(edit self, take lines: List<Text>) { @untold.append(lines) }

pub fn News.tell(edit self, status: SaveStatus) {
  match status {
    :pending => {}
    :caught_up => {
      if @is_warned { console.say("saved again, so delivery goes on") }
      @is_warned = false
      for line in replace(edit @untold, []) { console.say(line) }
    }
    :overdue(reason) => {
      warning = "NOT SAVED, so delivery is on hold: {reason}"
      if not @is_warned and @untold.is_empty() { console.say(warning) }
      @is_warned = true
      for line in replace(edit @untold, []) { console.say_together([warning, line]) }
    }
  }
}
