// What each key does.
import extra/term_ui as ui
import extra/tui
import ./app { App }
import ./own_words { Place }
import ./word_changes

type Action =
  | type_char(Char)
  | paste(Text)
  | play
  | erase
  | fill_in
  | clear
  | toggle_hints
  | add_word
  | remove_word
  | start_again
  | deal
  | quit
  | nothing

data Shortcut { action: Action, key: tui.Key, mods: tui.Mods = :plain, help: Str = "" }

// The key help lists those that have `help`, in this order.
const shortcuts = [
  Shortcut { action: :play, key: :enter, help: "play" },
  // Enter arrives like this if it was typed before the game began.
  Shortcut { action: :play, key: :char('j'), mods: :ctrl },
  Shortcut { action: :erase, key: :backspace, help: "undo" },
  // Backspace arrives like this on some terminals.
  Shortcut { action: :erase, key: :char('h'), mods: :ctrl },
  Shortcut { action: :fill_in, key: :right },
  Shortcut { action: :clear, key: :escape },
  Shortcut { action: :toggle_hints, key: :tab, help: "hints" },
  Shortcut { action: :add_word, key: :char('+'), help: "add word" },
  Shortcut { action: :remove_word, key: :char('-'), help: "remove word" },
  Shortcut { action: :start_again, key: :char('n'), mods: :ctrl, help: "new" },
  Shortcut { action: :deal, key: :char('p'), mods: :ctrl, help: "puzzle" },
  Shortcut { action: :quit, key: :char('q'), mods: :ctrl, help: "quit" },
]

pub fn handle(edit app: App, place: Place) {
  for shortcut in shortcuts {
    if ui.is_pressed(shortcut.key, shortcut.mods, shortcut.help) {
      perform(edit app, shortcut.action, place)
    }
  }

  // Unlike `intercept_keys`, this also sees the keys that have no name.
  ui.on_event(event => {
    action: Action = match event {
      :key(:char(char), :plain) => :type_char(char)
      :paste(text) => :paste(text)
      :key(_, _) | :unknown(_) => :nothing
      else => return false  // The player pressed nothing.
    }

    perform(edit app, action, place)
    action is not :nothing  // The library gets those keys, such as Ctrl-C.
  })
}

fn perform(edit app: App, action: Action, place: Place) {
  if action is not :remove_word { app.withdraw_question() }
  match action {
    :type_char(char) => app.type_char(char)
    :paste(text) => app.paste(text)
    :play => app.play_draft()
    :erase => app.erase()
    :fill_in => app.fill_in()
    :clear => app.clear_draft()
    :toggle_hints => app.toggle_hints()
    :add_word => word_changes.add_word(edit app, place)
    :remove_word => word_changes.remove_word(edit app, place)
    :start_again => app.start_again()
    :deal => app.deal(Random.below(Int.max_value()))
    :quit => ui.quit()
    :nothing => {}
  }
}
