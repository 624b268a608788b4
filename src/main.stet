// prefill CATALOG
//
// Fills application forms from the registries that the catalog lists.
import cli
import io
import settings
import sockets
import ./config { CatalogFile, Config }
import ./registry
import ./service

// A registry only ever hears from us through a Batch, which holds nothing that isn't permitted.
claim never uses network except [registry.ask]
claim never uses registry.ask except [service.make_call]

// How long the open forms' reports may take to be made and read, after a signal.
const grace_period = 60s

// Fills the forms on standard input, one JSON object to a line, from the catalog's registries.
data Options { catalog: cli.File }

Options is cli.Cli { catalog as "CATALOG" }

fn load_config() -> Config {
  file = settings.load(() => settings.read_json<CatalogFile>(cli.given<Options>().catalog.path()))
  file.config()
}

fn serve(config: Config) -> u8 {
  summary = service.run(config) catch e { return io.report(3, "prefill: output was lost: {e}") }
  if summary.input_error is some(e) { return io.report(2, "prefill: can't read the forms: {e}") }
  if summary.rejected == 0 {
    0
  } else {
    io.report(1, "prefill: lines rejected: {summary.rejected}")
  }
}

fn main() -> u8 {
  _ = cli.read<Options>("prefill") catch e { return cli.report(e) }
  config = load_config() catch e { return io.report(2, "prefill: bad catalog: {e}") }

  (exit_code, received) =
    sockets.until_signal([:int, :term, :hup], grace_period, () => serve(config))
  if received is some(signal) { Signals.exit_with_signal(signal) }
  exit_code
}
