// Backups, sensors out of service, holds and restarts together, against a model of the rules.
import server/scenarios { Peers, wait }
import ./office { Office, write_config }
import ./running { lines_since, start_keeper, with_office }
import ./world { World, set_quiet_day }

with scenarios, Peers = World {}

type Site = main | backup

table Air | metres: Int {
  fog     | 400
  mist    | 1200
  clear   | 9999
}

// A sensor that reads none is failing.
type Action =
  | read(Site, Air?)
  | take_out(Site)
  | put_back(Site)
  | hold(Air, is_short: Bool)
  | release
  | restart_with_first(Site)

type Actions = List<Action> where it.size <= 14

// Which visibility a draft should have after each action, by the rules for backups, sensors out of
// service and holds. A short hold lasts for three actions.
type Model {
  order: List<Site> = [:main, :backup],
  readings: List<Air?> = [:mist, :clear],
  is_out: List<Bool> = [false, false],
  held: Air? = none,
  actions_left: Int = 0,
  overruled: List<Int> = [],
}

fn Model.measured(self) -> Air? {
  for site in @order {
    if not @is_out[Int(site)] and @readings[Int(site)] is some(air) { return air }
  }

  none
}

fn limits_crossed(air: Air?) -> List<Int> {
  [800, 1500].filter(limit => air is some(known) and known.metres < limit)
}

fn Model.act(edit self, action: Action) {
  match action {
    :read(site, air) => @readings[Int(site)] = air
    :take_out(site) => if not @is_out[Int(site)] {
      @is_out[Int(site)] = true
      if @measured() is none { @overruled.clear() }
    }
    :put_back(site) => @is_out[Int(site)] = false
    :hold(air, is_short) => {
      @held = air
      @actions_left = if is_short { 3 } else { 99 }
      @overruled = limits_crossed(@measured())
    }
    :release => @held = none
    :restart_with_first(site) => @order = if site is :main {
      [:main, :backup]
    } else {
      [:backup, :main]
    }
  }

  crossed = limits_crossed(@measured())
  if @measured() is not none { @overruled.retain(limit => crossed.has(limit)) }
  is_worse =
    crossed.any(limit => not @overruled.has(limit) and not limits_crossed(@held).has(limit))
  @actions_left -= 1
  if is_worse or @actions_left == 0 { @held = none }
}

fn Model.number(self, site: Site) -> Int {
  if @order[0] == site { 1 } else { 2 }
}

fn Model.groups(self) -> Text {
  if @held is some(air) { return "27008KT {air.metres.zero_pad(4)} SCT025" }
  "AUTO 27008KT {@measured().map(air => air.metres.zero_pad(4)) else "////"} SCT025"
}

fn Model.office(self) -> Office {
  Office { visibility_sites: @order.map(site => "{site.name}"), routine_every: 2s }
}

fn check_against_model(actions: [Action]) {
  with_office(Model {}.office(), () => {
    set_quiet_day(1200)
    Peers.backup_metres = 9999
    var model = Model {}, program = start_keeper()
    wait(1s)
    for action in actions {
      model.act(action)
      match action {
        :read(:main, air) => Peers.metres = air?.metres else -1
        :read(:backup, air) => Peers.backup_metres = air?.metres else -1
        :take_out(site) => program.type_text("out visibility {model.number(site)}\n")
        :put_back(site) => program.type_text("in visibility {model.number(site)}\n")
        :hold(air, is_short) => {
          program.type_text("hold {if is_short { "20s" } else { "1h" }} {air.metres.zero_pad(4)}\n")
        }
        :release => program.type_text("release visibility\n")
        :restart_with_first(_) => {
          program.signal(:kill)
          write_config(model.office())
          program = start_keeper()
        }
      }

      wait(8s)
      newest = lines_since(program, 0).last_where(line => line.starts_with("draft")) else ""
      expect newest.ends_with("Z {model.groups()}=")
    }
  })
}

test "whatever the sensors and the observer do, the drafts agree with a model" (actions: Actions) {
  set_time_limit(120s)
  check_against_model(actions)
}

// Few drawn runs have a hold that outlasts both sensors, so this tries each way for them to go.
test "however the sensors go and come back under a hold, the drafts agree with a model" {
  set_time_limit(120s)
  ways: List<Action> = [
    :take_out(:main),
    :take_out(:backup),
    :read(:main, none),
    :read(:backup, none),
  ]
  before: List<Action> = [:read(:main, :fog), :read(:backup, :mist), :hold(:clear, false)]
  after: List<Action> = [:put_back(:backup), :read(:backup, :mist), :put_back(:main)]
  check_against_model(before + [each(ways), each(ways), each(ways)] + after)
}
