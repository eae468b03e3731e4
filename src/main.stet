// keystroke FILE... [--sequence FILE]
//
// Loads an editor's bindings and a sequence of keys, and steps through them on the terminal.
import cli
import io
import system
import ./app { App }
import ./editor
import ./event_loop
import ./sequence { Sequence }
import ./source

// Steps a sequence of keys through the bindings in each FILE, and shows who took each key.
data Options {
  bindings: Files,
  sequence: cli.File?,  // the timed keys to step through
}

type Files = List<cli.File> where it.size > 0

Options is cli.Cli { bindings as "FILE", sequence as "-s --sequence" }

fn read(file: cli.File) -> source.File {
  source.File { name: file.text(), text: io.read_text(file.path()) }
}

fn load(options: Options) -> App {
  loaded = editor.load(options.bindings.map(file => read(file)))
  file = options.sequence else return App.new(loaded, Sequence { start_mode: loaded.modes[0] })
  App.new(loaded, sequence.load(read(file), loaded.modes))
}

fn main() -> u8 {
  options = cli.read<Options>("keystroke") catch e { return cli.report(e) }
  var app = load(options) catch e {
    return match e {
      source.Problem(problem) => io.report(1, "keystroke: {system.unquoted_line(problem.message)}")
      io.Error(reason) => io.report(1, "keystroke: {reason}")
    }
  }

  ending = event_loop.run(edit app) catch e {
    return io.report(1, "keystroke: can't use the terminal: {e}")
  }

  match ending {
    :quit => 0
    :interrupted => 130  // as a shell reports Ctrl-C
  }
}
