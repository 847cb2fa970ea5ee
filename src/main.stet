// The command line, and the only module that touches files.
import cli
import io
import json
import system
import ./geo
import ./hikes { BadInput, Hike }

// Remodels separately drawn hikes as one network of junctions and shared trail segments.
data Options {
  files: Files,  // GeoJSON files of hikes and notes
}

type Files = List<cli.File> where it.size > 0

Options is cli.Cli { files as "FILE" }

fn read_hikes(files: [cli.File]) -> List<Hike> {
  var collection = hikes.Collection.new()
  for file in files {
    contents = io.read(file.path()) catch e { fail BadInput { message: "{e}" } }
    collection.add_file(file.text(), contents)
  }

  collection.finish()
}

fn report_error(exit_code: u8, message: Str) -> u8 {
  io.report(exit_code, "trailnet: {system.unquoted_line(message)}")
}

fn main() -> u8 {
  options = cli.read<Options>("trailnet") catch e { return cli.report(e) }
  drawn = read_hikes(options.files) catch e { return report_error(1, e.message) }
  for hike in drawn {
    Console.print("{json.quote(hike.name)}: {geo.length(hike.line).to_fixed(0)} m")
  }

  0
}
