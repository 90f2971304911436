// bulletins CONFIG
import cli
import settings
import ./config { Config }

// Issues an airfield's routine and special weather bulletins, until it's stopped.
data Options {
  config: cli.File,  // the office's sensors, schedule and limits, in JSON
}

Options is cli.Cli { config as "CONFIG" }

fn load_config() -> Config {
  settings.load(() => settings.read_json<Config>(cli.given<Options>().config.path()))
}

fn main() -> u8 {
  _ = cli.read<Options>("bulletins") catch e { return cli.report(e) }
  Console.print("keeping the bulletins of {load_config().station}")
  0
}
