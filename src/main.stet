// The command line, and the only module that touches files.
import cli
import io
import system
import ./building
import ./documents
import ./geo { Decimals }
import ./hikes { BadInput, Hike }
import ./leveling
import ./notes
import ./offsets { Offset }
import ./report
import ./spot { Limits }

// Remodels separately drawn hikes as one network of junctions and shared trail segments.
data Options {
  files: Files,              // GeoJSON files of hikes and notes
  out: cli.File,             // the folder for the network, the routes and the report
  tolerance: Meters = 10.0,  // how far a point may move on the map
  height_gap: Meters = 4.0,  // lines farther apart in height than this are never joined
  level: Meters?,            // level the hikes' heights, moving each up or down by at most this
  decimals: Decimals?,       // round longitudes and latitudes to 5, 6 or 7 decimals, instead of 8
}

type Files = List<cli.File> where it.size > 0

// Time and memory grow as these shrink, and nobody draws a hike to better than a meter.
type Meters = F64 where 1.0 <= it <= 1000.0, "must be from 1 to 1000 meters"

Options is cli.Cli {
  files as "FILE",
  out as "-o --out FOLDER",
  tolerance as "-t --tolerance METERS",
  height_gap as "--height-gap METERS",
  level as "--level METERS",
  decimals as "--decimals N"
}

data OutputFile { name: Text, contents: Text }

fn read_hikes(files: [cli.File], is_leveled: Bool) -> List<Hike> {
  var collection = hikes.Collection.new(is_leveled)
  for file in files {
    contents = io.read(file.path()) catch e { fail BadInput { message: "{e}" } }
    collection.add_file(file.text(), contents)
  }

  collection.finish()
}

fn remodel(
  drawn: [Hike],
  height_offsets: List<Offset>?,
  limits: Limits,
  decimals: Decimals?,
) -> List<OutputFile> {
  // The network and the notes go by the leveled heights, so what's proved of them holds for those.
  claim before building.build(used, _, _) {
    if height_offsets is some(chosen) {
      identical(used, leveling.apply(drawn, chosen))
    } else {
      identical(used, drawn)
    }
  }

  claim before notes.place_all(used, _, _, _) {
    if height_offsets is some(chosen) {
      identical(used, leveling.apply(drawn, chosen))
    } else {
      identical(used, drawn)
    }
  }

  leveled = if height_offsets is some(chosen) { leveling.apply(drawn, chosen)[..] } else { drawn }
  built = building.build(leveled, limits, decimals)
  placements = notes.place_all(leveled, built, limits, decimals)

  // The only drawn heights that are written are the notes' originals, which stay as given.
  [
    OutputFile {
      name: "network.geojson",
      contents: documents.network_geojson(drawn, built, placements),
    },
    OutputFile {
      name: "routes.json",
      contents: documents.routes_json(drawn, height_offsets, built),
    },
    OutputFile {
      name: "report.txt",
      contents: report.text(drawn, height_offsets, built, placements, limits),
    },
  ]
}

fn save(outputs: [OutputFile], folder: Path, inputs: [cli.File]) {
  io.make_folders(folder)
  _lock = io.lock("{folder}/")
  for output in outputs {
    for input in inputs {
      if io.is_same_file(input.path(), "{folder}/{output.name}") {
        fail BadInput { message: "{input.text()} would be overwritten, so choose another --out" }
      }
    }
  }

  // Segments are numbered afresh in each run, so old routes mustn't outlast their network.
  for output in outputs[1..] { io.remove("{folder}/{output.name}") }
  for output in outputs { io.save("{folder}/{output.name}", output.contents) }
}

fn run(options: Options) {
  limits = Limits { tolerance: options.tolerance, height_gap: options.height_gap }
  drawn = read_hikes(options.files, is_leveled: options.level is not none)
  height_offsets = options.level.map(limit => leveling.find_offsets(drawn, limit, limits))
  save(remodel(drawn, height_offsets, limits, options.decimals), options.out.path(), options.files)
}

fn report_error(exit_code: u8, message: Str) -> u8 {
  io.report(exit_code, "trailnet: {system.unquoted_line(message)}")
}

fn main() -> u8 {
  options = cli.read<Options>("trailnet") catch e { return cli.report(e) }
  run(options) catch e {
    return match e {
      BadInput(bad) => report_error(1, bad.message)
      io.Error(failure) => report_error(3, "{failure}")
    }
  }

  0
}
