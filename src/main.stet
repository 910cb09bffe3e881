// The Spaces Have Moved: takes over the terminal, and runs the game until the player quits.
import cli
import io
import screen_io { ScreenIo }
import terminal
import extra/term_ui as ui
import ./app { App }
import ./built_in
import ./own_words { Place }
import ./view
import ./word_changes
import ./words { Word }

// Nothing else touches the word file, or adds or removes a word without saving that.
claim never uses files except [own_words.load, own_words.save, own_words.remove]
claim never uses App.add_and_play except [word_changes.add_word]
claim never uses App.remove except [word_changes.remove_word]

// A word game in which two banks divide the same letters at different places.
data Options {
  words: cli.File?,  // keep your own words in this file, in place of the usual one
  from: Text?,       // start in a crossing that has this first word
  to: Text?,         // and this goal
} where (from is none) == (to is none), "a crossing needs both --from and --to"

Options is cli.Cli { from as "--from WORD", to as "--to WORD" }

// How long the program has to finish after a signal such as SIGTERM.
const time_to_stop = 5s

// The mouse is left for copying a reading, and a letter that's typed just after Esc isn't Alt.
const ui_options = ui.Options { uses_mouse: false, uses_alt: false }

// Takes over the terminal, runs the view until it ends, and then puts the terminal back.
fn run_on_screen(edit app: App, place: Place) -> ui.Ending {
  (ending, received) = terminal.full_screen(time_to_stop, screen => with ScreenIo = screen.io() {
    ui.run(edit app, ui_options, (edit state, edit provider) => with ui.View = edit provider {
      view.show(edit state, place)
    })
  })

  // If a signal stopped the program, it exits by that signal once main has returned.
  if received is some(signal) { Signals.exit_with_signal(signal) }
  ending
}

fn place_for(options: Options) -> Place {
  if options.words is some(file) { :named(file.path()) } else { :usual(own_words.usual_folder()) }
}

fn load_app(place: Place) -> App {
  // The list is the built-in one and the player's own, with nothing left out.
  claim if succeeds {
    any own_words.load(_) returned loaded {
      every word: Word {
        result.listed.has(word) == (built_in.list().has(word) or loaded.words.has(word))
      }
    }
  }

  own = own_words.load(place)
  var listed = built_in.list()
  listed.extend(own.words)

  var app = App.new(listed)
  if own.skipped_lines.first() is some(first) { app.tell(:skipped(own.skipped_lines.size, first)) }

  app
}

pub fn main() -> u8 {
  options = cli.read<Options>("spaces") catch e { return cli.report(e) }
  place = place_for(options) catch e { return io.report(2, "spaces: {e}") }
  var app = load_app(place) catch e {
    return io.report(1, "spaces: can't read your words: {e}{own_words.advice(e)}")
  }

  if (options.from, options.to) is (some(from), some(to)) {
    app.start_crossing(from, to) catch e { return io.report(2, "spaces: {e}") }
  }

  ending = run_on_screen(edit app, place) catch e {
    return io.report(1, "spaces: can't use the terminal: {e}")
  }

  if app.best is some(best) {
    Console.print("Your longest river had {best.length().with_commas()} letters:")
    for bank in [best.north, best.south] { Console.print("  {bank.join(" ")}") }
  }

  if app.board.crossing is some(puzzle) {
    Console.print("To share this crossing: --from {puzzle.first} --to {puzzle.goal}")
  }

  match ending {
    :quit => 0
    :interrupted => 130  // as a shell reports Ctrl-C
  }
}
