// The command line, and all that touches files. The other modules use no ports.
import bytes
import cli
import io
import printf
import system
import ./history
import ./leaflets { Leaflet, Proof, Refusal }
import ./sheets

// Follows requested corrections across the proofs of a leaflet in German, French and Italian.
data Options {
  leaflet: cli.File,  // the file that remembers this leaflet, which the first proof creates
  command: Command,
}

type Command =
  | proof(csv: Files)   // add a round, from the columns page, box, language and text
  | history(box: Text)  // print a box's text in every round

type Files = List<cli.File> where it.size > 0

Options is cli.Cli { leaflet as "LEAFLET", command as "COMMAND" }

// Returns the lines to print.
fn run(options: Options) -> List<Text> {
  path = options.leaflet.path()
  match options.command {
    :proof(files) => add_round(path, files)
    :history(box) => history.of_box(load(path), sheets.box_name(box))
  }
}

fn add_round(path: Path, files: [cli.File]) -> List<Text> {
  var proof = Proof()
  for file in files {
    sheets.read_boxes(edit proof, io.read_text(file.path())) catch Refusal(refusal) {
      fail Refusal { message: "{file}: {refusal.message}" }
    }
  }

  change(path, may_create: true, (edit leaflet) => {
    if not leaflet.add_round(proof) {
      return ["This is the same proof as round {leaflet.round}, so no round was added."]
    }

    ["Round {leaflet.round} added."]
  })
}

// Every command that saves goes through here. Other runs wait, and nothing is saved on a refusal.
fn change(
  path: Path,
  may_create: Bool = false,
  apply: readonly fn(edit Leaflet) -> List<Text> fails Refusal,
) -> List<Text> {
  var lines = List<Text>()
  io.update(path, saved => {
    var leaflet = match saved {
      some(contents) => decode(contents)
      none if may_create => Leaflet()
      none => fail io.error(path, :missing)
    }

    lines = apply(edit leaflet)
    bytes.encode(leaflet)
  })

  lines
}

fn load(path: Path) -> Leaflet { decode(io.read(path)) }

fn decode(saved: [u8]) -> Leaflet {
  bytes.try_decode<Leaflet>(saved)
    else fail Refusal { message: "the first argument isn't a leaflet's file, or it's damaged" }
}

fn main() -> u8 {
  options = cli.read<Options>("leaflet") catch e { return cli.report(e) }
  lines = run(options) catch e {
    return match e {
      Refusal(refusal) => io.report(1, "leaflet: {system.unquoted_line(refusal.message)}")
      io.Error(problem) => io.report(2, "leaflet: {problem}")
    }
  }

  for line in lines { Console.print(printf.replace_control_chars(line)) }

  0
}
