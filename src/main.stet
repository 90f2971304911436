// bulletins CONFIG
import cli
import client
import settings
import sockets
import web { Http }
import ./config { Config }
import ./keeper

// Issues an airfield's routine and special weather bulletins, until it's stopped.
data Options {
  config: cli.File,  // the office's sensors, schedule and limits, in JSON
}

Options is cli.Cli { config as "CONFIG" }

fn load_config() -> Config {
  settings.load(() => settings.read_json<Config>(cli.given<Options>().config.path()))
}

fn main() -> u8 {
  _ = cli.read<Options>("bulletins") catch e { return cli.report(e) }
  office = load_config()

  // The client's own log would block while nobody reads standard error.
  with Http = client.new_pool(quiet: true) {
    _ = sockets.until_signal([:int, :term], 10s, () => keeper.run(office))
  }

  0
}
