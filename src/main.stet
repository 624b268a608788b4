// prefill CATALOG
//
// Fills application forms from the registries that the catalog lists.
import cli
import io
import settings
import ./config { CatalogFile, Config }

// Fills the forms on standard input, one JSON object to a line, from the catalog's registries.
data Options { catalog: cli.File }

Options is cli.Cli { catalog as "CATALOG" }

fn load_config() -> Config {
  file = settings.load(() => settings.read_json<CatalogFile>(cli.given<Options>().catalog.path()))
  file.config()
}

fn main() -> u8 {
  _ = cli.read<Options>("prefill") catch e { return cli.report(e) }
  _ = load_config() catch e { return io.report(2, "prefill: bad catalog: {e}") }
  0
}
