# The Spaces Have Moved

This is a word game for the terminal. Two countries divide the same river of letters at different places, and both must be able to read it.

           ╭───┬───────────╮
    North ▸│h e│a r t i s t│o n e
    ───────┴───┴───────────┴────────────────
        ~   H E A R T I S T o n e   ~  ~
    ───────┬─────────┬───┬───────┬──────────
    South  │h e a r t│i s│t o n e│
           ╰─────────┴───┴───────╯

Type a whole word for whichever bank is behind. It has to match the letters that stick out from the other bank, though it may stop short of them or run past them. The river is finished as soon as both banks break at the same place, and the longer it is by then, the better.

## Playing

Build the game and run it. It all fits in a terminal of 80 by 20, and looks best at 80 by 24 or larger.

    stet build
    tmp/main

Type `he heart artist is tone`, with Space after each word, to get the river above. Then type `one` and Space to finish it: North reads "he artist one", and South reads "heart is tone".

| Key | What it does |
|-|-|
| Space or Enter | Plays the word |
| → | Fills in the letters that stick out |
| Backspace | Erases a letter, takes back the last word, or undoes Ctrl-N |
| Esc | Clears what you've typed |
| Tab | Shows or hides hints |
| + | Adds what you've typed to the word list, and plays it |
| - | Pressed twice, removes what you've typed from your own words |
| Ctrl-N | Starts a new river. The last one can be brought back until you play a word or deal |
| Ctrl-P | Deals a crossing, which is a puzzle with a goal and a par |
| Ctrl-Q | Quits, and prints your longest finished river |

Hints list the words that fit, and narrow as you type. A word either **finishes** the river, lets it **flow on** for as long as you like, means that it **ends soon**, or leaves a river that **can't end**.

## Crossings

A crossing gives you North's first word, which can't be taken back, and a goal. You solve it by finishing the river with the goal as the last word of either bank. **Par** is the fewest words that can do that, not counting the first, and it changes at once if you add or remove a word that matters. Words that you take back aren't counted, and a finish that misses the goal still counts toward your best.

    tmp/main --from heart --to tone

That one has a par of 3, and `hear tone one` solves it. Any two listed words will do, if there's a solution. Otherwise the game says what's wrong, and exits with 2.

Ctrl-P deals a crossing at random, with two built-in words of four to eight letters and a par of 3 to 6. If you're partway through a river, press Ctrl-N first. Ctrl-N also leaves a crossing for an ordinary river. Quitting in a crossing prints its options, so that you can share it, though a friend may need your own words to play it or to get the same par.

In a crossing, the hints say that a word **solves** it, begins a **shortest** solution from here, begins a **longer** one, or leaves **no way**. Only they tell you when the goal is out of reach.

## Your own words

The built-in list has about 16,900 everyday English words, written for this game, so it will lack some of yours.

**To add a word,** type it where it fits and press `+`.

**To remove one,** type it and press `-` twice. The first press only asks, and any other key or a paste withdraws the question. The word needn't fit, and it stays wherever you've played it in an ordinary river. You can't remove a built-in word, or one that a crossing has in its river or needs for a solution, even if you've solved that crossing or could only bring it back with Backspace.

Your words are kept in `~/.local/share/spaces-have-moved/words.txt`, or in `spaces-have-moved/words.txt` under `XDG_DATA_HOME` or `LOCALAPPDATA` if one is set. You can name another file:

    tmp/main --words mine.txt

You can also edit the file, or paste a dictionary into it. Words are separated by spaces or line breaks (LF, CR LF or CR), and `#` begins a comment.

### Limits

- An entry with anything but the letters a to z is skipped, and the game says so. Single letters count as words, so they're best left out.
- Save the file as UTF-8. One that begins with the bytes FF FE or FE FF, or has a zero byte, looks like UTF-16, and is refused and left as it is.
- With 400,000 words, hints take two to four seconds for each move or paste. So does working out par, at the start, after `+` and at each press of `-`. A deal may take a few times as long.
- Two hyphens in a row can remove a word even in a paste, if your terminal doesn't mark pastes.
- If the disk fails at the last step of a removal, you're told that it failed and the word still counts, but your file may have lost it.
- If the file's folder is missing, as on an unplugged drive, `-` fails and the word still counts. If only the file is missing, `-` removes the word from the game. So if an unplugged drive leaves an empty folder just where your file was, a removed word comes back with the drive.

## What's proved

These hold for any word list and any moves.

- **The river keeps the rules.** Both banks spell the same letters as far as the shorter reaches, share a break only at the start and the finish, and read differently. A word is accepted exactly when it's listed and keeps those rules.
- **Dead ends are real, and none is missed.** The game finds one exactly when no listed word fits an unfinished river, though it reports a mistake in what you've typed first.
- **You can undo a slip.** A refused word stays where you typed it, and editing it leaves the river alone. Taking back a word, or undoing Ctrl-N, gives you just the river that you had. A deal never replaces an unfinished river in which you've played a word.
- **Your best river is your longest finished one,** or the earlier of two that tie.
- **A paste is typed as far as its first refused word.** It ignores `+` and `-`, and doesn't wait for hints after each word.
- **Editing and hints don't lose a message.** Apart from `-`'s question, they only end one by changing the river or what's typed.
- **Scrolling chooses a part of the river that includes where you're typing,** if there's room for one letter.
- **Par is right.** With your list as it stands, a crossing can be solved in par words, and nobody can do it in fewer. It's solved exactly when the finished river has the goal as a bank's last word. Any two listed words that have a solution make a crossing, and a dealt one is within the sizes and pars above, and isn't the one that you're in.
- **Your list is the built-in words and your file's, and only `+` and `-` change it.** They only do so once the file has been changed, or has been found not to have the word to remove. `-` asks first, and only refuses a listed word for the reasons above.
- **What `+` and `-` write has all your other words.** It reads back with just that one word more or fewer. A file that looks like UTF-16 gives no words and gets no new contents, and they never turn a good file into one.

## What's only tested

The proofs stop at the keyboard, the screen and the disk. Tests check the rest:

- **Keys and messages** are compared with a model of the whole game, after each step of generated play. Other tests check that any other key or paste withdraws `-`'s question.
- **The screen** is checked on generated rivers, words and paths. From 80 by 20 up it has all of its parts, and each message shows its whole reason and advice. The picture is compared with a model at widths from 9 to 140 columns. Colors aren't checked.
- **The hints** are compared with a model that tries every word, and have to be for the river as it stands.
- **`+`, `-` and Ctrl-P work when they should.** The first two don't fail on a good file, and a deal finds a crossing whenever there is one.
- **Your file** is tried with power cuts, a failing disk, several changes at once, links and missing folders. A removal keeps every other byte, a refused file is left alone, and skipped entries are reported.
- **The options** and what's printed on quitting are tested, as is that sittings get different deals. On the built-in list, a deal or a move with hints has to average under half a second.
- **The built-in words** have only been spot-checked, apart from the verbs whose forms are written by hand, which are tested against a table. None has been compared with a dictionary.

To check it all, run `stet prove --thorough` and then `stet test --thorough --scripts`.

## The code

| In src/ | What it has |
|-|-|
| river.stet, crossing.stet, deal.stet | A river, a crossing and its par, and choosing one at random |
| board.stet, app.stet | A river in play with its crossing and draft, and the whole sitting |
| messages.stet, wording.stet | What each message hides and what ends it, and its words |
| keys.stet, view.stet, picture.stet, main.stet | The keys, the layout, the river's picture, and starting and quitting |
| words.stet, own_words.stet, word_changes.stet | Word lists, the player's file, and what `+` and `-` do |
| built_in.stet, inflect.stet, words/ | The built-in stems, and their endings |
| search.stet, hints.stet | The search for where each word leads, and the hints that it gives |
| rules.stet, sitting.stet, word_format.stet | What the rules, typing and a word file mean, for the claims |
| proofs/ | Why the search and par are right, and why reading, saving and removing lose no word |
| model.tests, picture_model.tests | Plain models of a sitting and of the picture |
| against_model.tests, layout.tests | Generated play against those models, and generated screens |
| whole_game.tests | Runs of the whole program on a simulated machine |
| headless.tests, helpers.tests | Helpers for the tests |

Each other .tests file tests the module of its name. The scripts in test/ run the built program.
