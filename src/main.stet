// The command line, and the only module that touches files.
import cli
import io
import system
import ./documents
import ./hikes { BadInput, Hike }
import ./network
import ./notes
import ./report
import ./spot { Limits }

// Remodels separately drawn hikes as one network of junctions and shared trail segments.
data Options {
  files: Files,              // GeoJSON files of hikes and notes
  out: cli.File,             // the folder for the network, the routes and the report
  tolerance: Meters = 10.0,  // how far a point may move on the map
  height_gap: Meters = 4.0,  // lines farther apart in height than this are never joined
}

type Files = List<cli.File> where it.size > 0

// Time and memory grow as these shrink, and nobody draws a hike to better than a meter.
type Meters = F64 where 1.0 <= it <= 1000.0, "must be from 1 to 1000 meters"

Options is cli.Cli {
  files as "FILE",
  out as "-o --out FOLDER",
  tolerance as "-t --tolerance METERS",
  height_gap as "--height-gap METERS"
}

data OutputFile { name: Text, contents: Text }

fn read_hikes(files: [cli.File]) -> List<Hike> {
  var collection = hikes.Collection.new()
  for file in files {
    contents = io.read(file.path()) catch e { fail BadInput { message: "{e}" } }
    collection.add_file(file.text(), contents)
  }

  collection.finish()
}

fn remodel(drawn: [Hike], limits: Limits) -> List<OutputFile> {
  built = network.build(drawn, limits)
  placements = notes.place_all(drawn, built, limits)
  [
    OutputFile {
      name: "network.geojson",
      contents: documents.network_geojson(drawn, built, placements),
    },
    OutputFile { name: "routes.json", contents: documents.routes_json(drawn, built) },
    OutputFile { name: "report.txt", contents: report.text(drawn, built, placements, limits) },
  ]
}

fn save(outputs: [OutputFile], folder: Path, inputs: [cli.File]) {
  io.make_folders(folder)
  _lock = io.lock("{folder}/")
  for output in outputs {
    for input in inputs {
      if io.is_same_file(input.path(), "{folder}/{output.name}") {
        fail BadInput { message: "{input.text()} would be overwritten, so choose another --out" }
      }
    }
  }

  // Segments are numbered afresh in each run, so old routes mustn't outlast their network.
  for output in outputs[1..] { io.remove("{folder}/{output.name}") }
  for output in outputs { io.save("{folder}/{output.name}", output.contents) }
}

fn run(options: Options) {
  limits = Limits { tolerance: options.tolerance, height_gap: options.height_gap }
  save(remodel(read_hikes(options.files), limits), options.out.path(), options.files)
}

fn report_error(exit_code: u8, message: Str) -> u8 {
  io.report(exit_code, "trailnet: {system.unquoted_line(message)}")
}

fn main() -> u8 {
  options = cli.read<Options>("trailnet") catch e { return cli.report(e) }
  run(options) catch e {
    return match e {
      BadInput(bad) => report_error(1, bad.message)
      io.Error(failure) => report_error(3, "{failure}")
    }
  }

  0
}
