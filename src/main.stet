// bulletins CONFIG FOLDER
import cli
import io
import settings
import sockets
import ./config { Config }
import ./storage
import ./threads

// Issues an airfield's routine and special weather bulletins, until it's stopped.
data Options {
  config: cli.File,  // the office's sensors, schedule and limits, in JSON
  folder: cli.File,  // where to keep the bulletins between runs
}

Options is cli.Cli { config as "CONFIG", folder as "FOLDER" }

fn load_config() -> Config {
  settings.load(() => settings.read_json<Config>(cli.given<Options>().config.path()))
}

pub fn main() -> u8 {
  options = cli.read<Options>("bulletins") catch e { return cli.report(e) }
  office = load_config()
  disk = storage.open(options.folder.path()) catch io.Error { reason: :busy, .. } {
    return io.report(1, "bulletins: another copy is using {options.folder}")
  }

  book = disk.load() catch e { return io.report(1, "bulletins: can't read the ledger: {e}") }

  _ = sockets.until_signal([:int, :term], 10s, () => threads.run(office, disk, book))
  0
}
