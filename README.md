# The Spaces Have Moved

A word game for the terminal. Two countries divide the same river of letters at different places, and both must be able to read it.

           ╭───┬───────────╮
    North ▸│h e│a r t i s t│o n e
    ───────┴───┴───────────┴────────────────
        ~   H E A R T I S T o n e   ~  ~
    ───────┬─────────┬───┬───────┬──────────
    South  │h e a r t│i s│t o n e│
           ╰─────────┴───┴───────╯

Type a whole word for whichever bank is behind. It has to match the letters that stick out from the other bank, though it may stop short of them or run past them. The river is finished as soon as both banks break at the same place, and the longer it is by then, the better.

## Playing

    stet build
    tmp/main

Type `no not table able` for a first river, or `he heart artist is tone one` for the one above, with Space after each word. It all fits in 80 by 20, and looks best at 80 by 24 or larger.

| Key | What it does |
|-|-|
| Space or Enter | Plays the word |
| → | Fills in the letters that stick out |
| Backspace | Erases a letter, takes back the last word, or undoes Ctrl-N |
| Esc | Clears what you've typed |
| Tab | Shows or hides hints |
| + | Adds what you've typed to the word list, and plays it |
| - | Pressed twice, removes what you've typed from your own words |
| Ctrl-N | Starts a new river. The last one can be brought back until you play a word or deal |
| Ctrl-P | Deals a crossing, which is a puzzle with a goal and a par |
| Ctrl-Q | Quits, and prints your longest river |

A message stays until you change the river or what's typed, or press a key that has a message of its own.

Hints list the words that fit, and narrow as you type. A word either **finishes** the river, lets it **flow on** for as long as you like, means that it **ends soon**, or leaves a river that **can't end**.

## Crossings

A crossing has a first word and a goal. The first is already played for North, and can't be taken back. You solve it by finishing the river with the goal as the last word of either bank. **Par** is the fewest words that can do that, on both banks together, not counting the first. Words that you take back aren't counted, and par changes at once if `+` opens a shorter way or `-` closes one. You may finish without the goal, and that still counts toward your best.

Ctrl-P deals one at random, with two built-in words of four to eight letters and a par of 3 to 6. If you're partway through a river, press Ctrl-N first. Ctrl-N also leaves a crossing for an ordinary river, and Backspace brings it back.

Quitting in a crossing prints the options that start it, so that you can share it. A friend may need your own words to play it, or to get the same par. Any listed words will do, if there's a solution. Otherwise the game says what's wrong, and exits with 2.

    tmp/main --from heart --to tone

That one has a par of 3, and `hear tone one` solves it. In a crossing, the hints say that a word **solves** it, begins a **shortest** solution from here, begins a **longer** one, or leaves **no way**. Only they tell you when the goal is out of reach.

## Your own words

The built-in list has about 16,900 everyday English words, written for this game, so it will lack some of yours. Words that you add go in `~/.local/share/spaces-have-moved/words.txt`, or in that folder under `XDG_DATA_HOME` or `LOCALAPPDATA` if one is set. To use another file:

    tmp/main --words mine.txt

To remove one of your words, type it and press `-` twice. The first press only asks, and any other key or a paste withdraws the question. The word needn't fit, and it stays wherever you've played it in an ordinary river. Only its letters go from the file. If the file's folder is missing, as on an unplugged drive, `-` fails and the word still counts. If only the file is missing, the word is removed from the game.

Built-in words can't be removed. Nor can one that's in a crossing's river, even as its first word, or one that a crossing can't be solved without. That goes for a solved crossing too, and for one that Backspace could bring back.

You can edit the file, or paste a whole dictionary into it. Single letters count as words, so they're best left out. Save it as UTF-8. A file that looks like UTF-16, because it begins with the bytes FF FE or FE FF or has a zero byte, is refused and left as it is. Words are separated by spaces or line breaks, and `#` begins a comment. A line ends at LF, CR LF or a lone CR, in any mix. An entry with anything but the letters a to z is skipped, and the game says so. With 400,000 words, hints take two to four seconds for each move or paste. So does working out par, at the start, after `+` or at each press of `-`, and a deal may take a few times as long.

## What's proved

These hold for any word list and any moves.

**The river**
- Both banks spell the same letters as far as the shorter one reaches, share a word break only at the start and the finish, and never have the same reading.
- A word is accepted exactly when it's listed and those rules would still hold. It goes on the bank that's behind. A refused word stays where you typed it, and leaves the river alone.
- The game finds a dead end exactly when the river is unfinished and no listed word fits. If your letters don't match, or your word has just been refused, it reports that instead.
- Taking back a word leaves the river just as it was before that word, and gives you the word to edit.
- Starting a new river clears the river and what you've typed. Undoing that gives you just the river, the letters and any crossing that you had. You can undo it until you play a word or deal a crossing, even if you started again twice.
- The best river is the longest that you've finished, or the earlier of two that tie.

**Typing**
- Typing or erasing a letter, filling in the letters that stick out and clearing what's typed leave the river alone.
- Typing, erasing, filling in, clearing, starting again and showing hints keep a refusal or a warning exactly when they change neither the river nor what's typed.
- A paste types its letters and plays a word at each space, tab or line break, as far as its first refused word. Anything else in it is ignored, even `+` and `-`. It doesn't wait for new hints after each word.
- When the river scrolls, the part that's chosen for the screen includes the place where you're typing, if there's room for one letter.

**Your own words**
- A game starts with exactly the built-in words and those that it read from your file.
- `+` only adds a word that fits and isn't listed, and only once it's saved. The word is then played.
- Only `-` takes a word off the list. A word can go exactly when it's listed, isn't built in, and is neither in nor needed to solve your crossing, or one that you could bring back. For such a word, `-` tries your file if its question is open, and otherwise only asks.
- The game drops that word, and says so, exactly when taking it out of your file has succeeded. The other words, the river, what's typed and the best stay as they were. If the word isn't removed, nothing in the game changes but the message.
- What `+` writes is all that your file held, and reads back as the same words followed by the new one. What `-` writes reads back as the same words without the removed one.
- A word file is refused as UTF-16 exactly when it begins with the bytes FF FE or FE FF, or has a zero byte. No word is read from such a file. `+` and `-` make no new contents for it, and never turn a good file into one.

**Crossings**
- Two words make a crossing exactly when both are listed and there's a solution.
- From its first word, a crossing can be solved in exactly par words, and never in fewer, with your list as it stands. That still holds after `+` and `-`, and after a crossing is brought back.
- Every word in a crossing's river is listed, so no solution of yours is ever under par.
- A crossing's river always begins with its first word, which can't be taken back. All the other rules above hold there too.
- The game finds a crossing solved exactly when the river is finished and the goal is a bank's last word.
- A dealt crossing has two different built-in words of four to eight letters and a par of 3 to 6, and isn't the one that you're in. Dealing clears what's typed, but never replaces an unfinished river in which you've played a word.

The proofs stop at the keyboard, the screen and the disk, and two things there can cost you a word. Two hyphens in a row can remove a word, even in a paste, if your terminal doesn't mark it as one. And if the disk fails at the last step of a removal, you're told that it failed, but your file may have lost the word. A word can also come back: if an unplugged drive leaves an empty folder just where your file was, the game takes the file for deleted, and says that the word was removed.

These are only tested:
- **Which key does what, and the messages.** Generated keys are played against a model of the whole game, which checks the river, what's typed, the best, a crossing's count and score, the file and the screen after each step. That includes the offer to bring a river back, and a dead end's message, which a failed save or removal hides.
- **That any other key, or a paste, withdraws `-`'s question,** even a key that the game doesn't know.
- **That `+` and `-` work when they should.** `+` adds any unlisted word that fits, and neither fails on a good file.
- **That a deal finds a crossing** whenever there is one.
- **That it all fits** from 80 by 20 up, and that a refusal, a dead end or a failed save or removal shows its whole reason and advice, on generated rivers, words, paths and widths.
- **The picture and the two readings.** Every cell of the picture is compared with a model, on generated rivers that scroll, at widths from 9 to 140 columns. Colors aren't checked.
- **That the disk keeps what was saved or removed,** with power cuts, a failing disk and several changes at once.
- **How your file is handled.** A removal keeps every other byte, a refused file is left as it was, your file is found even through a link, a missing folder stops a removal, and skipped entries are reported.
- **The hints,** against a model that tries every word, and that those on the screen are for the river as it stands.
- **`--from` and `--to`,** what's printed on quitting, that sittings get different deals, and that a deal or a move with hints averages under half a second on the built-in list.

The verbs whose forms are written out by hand are tested against a table of their forms. The other built-in words have only been spot-checked, and none has been compared with a dictionary.

## The code

| In src/ | What it has |
|-|-|
| river.stet, rules.stet | The game, and the rules that it's proved against |
| words.stet, own_words.stet | Word lists, and the player's file |
| sitting.stet, word_format.stet | What typing and a word file have to mean, for the proofs |
| built_in.stet, inflect.stet, words/ | The built-in stems, and their endings |
| search.stet, hints.stet | The search for where each word leads, and the hints that it gives |
| spot.stet, proofs/search.stet | Why the search finds the fewest words, for the proofs |
| proofs/par.stet | Why nobody beats par, for the proofs |
| proofs/removal.stet | Why a removal leaves a file's other words alone, for the proofs |
| crossing.stet, deal.stet | A crossing and its par, and choosing one at random |
| app.stet, view.stet, picture.stet, main.stet | The state, the keys and the screen |
| model.tests, picture_model.tests | Plain models of a sitting and of the picture, for the tests |
