# The Spaces Have Moved

A word game for the terminal. Two countries divide the same river of letters at different places, and both must be able to read it.

           ╭───┬───────────╮
    North ▸│h e│a r t i s t│o n e
    ───────┴───┴───────────┴────────────────
        ~   H E A R T I S T o n e   ~  ~
    ───────┬─────────┬───┬───────┬──────────
    South  │h e a r t│i s│t o n e│
           ╰─────────┴───┴───────╯

Type a whole word for whichever bank is behind. It has to match the letters that stick out from the other bank, though it may stop short of them or run past them. The river is finished as soon as both banks break at the same place, and the longer it is by then, the better.

## Playing

    stet build
    tmp/main

Type `no not table able` for a first river, or `he heart artist is tone one` for the one above, with Space after each word. It all fits in 80 by 20, and looks best at 80 by 24 or larger.

| Key | What it does |
|-|-|
| Space or Enter | Plays the word |
| → | Fills in the letters that stick out |
| Backspace | Erases a letter, takes back the last word, or undoes Ctrl-N |
| Esc | Clears what you've typed |
| Tab | Shows or hides hints |
| + | Adds what you've typed to the word list, and plays it |
| - | Removes what you've typed from your own words |
| Ctrl-N | Starts a new river. The last one can be brought back until you play a word or deal |
| Ctrl-P | Deals a crossing, which is a puzzle with a goal and a par |
| Ctrl-Q | Quits, and prints your longest river |

Hints list the words that fit, and narrow as you type. A word either **finishes** the river, lets it **flow on** for as long as you like, means that it **ends soon**, or leaves a river that **can't end**.

## Crossings

A crossing has a first word and a goal. The first is already played for North, and can't be taken back. You solve it by finishing the river with the goal as the last word of either bank. **Par** is the fewest words that can do that, on both banks together, not counting the first. Words that you take back aren't counted, and par changes at once if `+` opens a shorter way or `-` closes one. You may finish without the goal, and that still counts toward your best.

Ctrl-P deals one at random, with two built-in words of four to eight letters and a par of 3 to 6. If you're partway through a river, press Ctrl-N first. Ctrl-N also leaves a crossing for an ordinary river, and Backspace brings it back.

Quitting in a crossing prints the options that start it, so that you can share it. Any listed words will do, if there's a solution. Otherwise the game says what's wrong, and exits with 2.

    tmp/main --from heart --to tone

That one has a par of 3, and `hear tone one` solves it. In a crossing, the hints say that a word **solves** it, begins a **shortest** solution from here, begins a **longer** one, or leaves **no way**. Only they tell you when the goal is out of reach.

## Your own words

The built-in list has about 16,900 everyday English words, written for this game, so it will lack some of yours. Words that you add go in `~/.local/share/spaces-have-moved/words.txt`, or in that folder under `XDG_DATA_HOME` or `LOCALAPPDATA` if one is set. To use another file:

    tmp/main --words mine.txt

To remove one of your words, type it and press `-`. It needn't fit, and it stays wherever you've already played it. Only its letters go from the file. Built-in words can't be removed. Nor can one that a crossing can't be solved without, until you've left that crossing and played a word or dealt another.

You can edit the file, or paste a whole dictionary into it. Save it as UTF-8. A file that looks like UTF-16, because it begins with the bytes FF FE or FE FF or has a zero byte, is refused and left as it is. Words are separated by spaces or line breaks, and `#` begins a comment. A line ends at LF, CR LF or a lone CR, in any mix. An entry with anything but the letters a to z is skipped, and the game says so. With 400,000 words, hints take two to four seconds for each move or paste. So does working out par, at the start or after `+` or `-`, and a deal may take a few times as long.

## What's proved

For any word list and any moves:
- Both banks spell the same letters as far as the shorter one reaches, share a word break only at the start and the finish, and never have the same reading.
- A word is accepted exactly when it's listed and those rules would still hold. It goes on the bank that's behind, and a refused word leaves the river alone.
- The game finds a dead end exactly when the river is unfinished and no listed word fits, even while you're typing letters that match. Letters that don't match, or a word that has just been refused, are reported ahead of it.
- Taking back a word leaves the river just as it was before that word, and gives you the word to edit.
- Typing or erasing a letter, filling in and clearing leave the river alone. A word that's refused stays where you typed it. Starting again empties the river and what you've typed.
- Undoing a new start gives you just the river, the letters and any crossing that you had. A dropped river is kept until a word is played in the new one or a crossing is dealt, and no longer, however often you start again.
- A paste types its letters and plays a word at each space, tab or line break, as far as its first refused word. Anything else in it is ignored, even `+` and `-`.
- The best river is the longest that you've finished, or the earlier of two that tie.
- `+` only adds a word that fits and isn't listed, and only after its save has succeeded. The word is then played.
- Only `-` takes a word off the list. It tries exactly when what's typed is listed, isn't built in, and isn't needed to solve the crossing or a dropped one. The game loses the word, and reports that, exactly when removing it from your file has succeeded. The other words, the river, what's typed and the best stay as they were. If it isn't removed, only the message changes.
- Adding a word keeps all that your file held, and the game reads it back as the same words followed by the new one. After a removal, it reads back as the same words without that one. A game starts with exactly the built-in words and those that it read from your file.
- A word file is refused for what it holds exactly when it begins with FF FE or FE FF, or has a zero byte. No word is read from such a file, `+` and `-` make no new contents for it, and neither ever turns a file into one.
- A crossing can be solved in exactly par words, and never in fewer, with your list as it stands. That still holds after `+` and `-`, and after a crossing is brought back. A word that you played and then removed isn't on that list, so it can take you under par.
- A crossing's river always begins with its first word. The rules in this list hold there too, except that this word can't be taken back. The game finds it solved exactly when the river is finished and a bank ends in the goal.
- Two words make a crossing exactly when both are listed and there's a solution.
- A dealt crossing has two different built-in words of four to eight letters and a par of 3 to 6, and isn't the one that you had. Dealing clears what's typed and forgets a dropped river, but never replaces an unfinished river that has a word of yours. That it finds a crossing whenever there is one is only tested.
- A paste doesn't wait for new hints after each of its words.
- Scrolling chooses a stretch of the river that has the cursor's place in it, if there's room for one letter.

The proofs stop at the keyboard, the screen and the disk. These are only tested:
- **Which key does what, and the messages.** Generated keys are played against a model of the whole sitting, which checks the river, the draft, the best, a crossing's count and par, the file and the screen after each step. That includes showing a dead end, whose message also gives way to a warning about your file, and the offer to bring a river back.
- **That it all fits** from 80 by 20 up, and that a failed save or removal shows its reason, on generated rivers, paths and widths.
- **The picture and the two readings.** Every cell of the picture is compared with a model, on generated rivers that scroll, at widths from 9 to 140 columns. Colors aren't checked.
- **That the disk keeps what was saved or removed,** with power cuts, a failing disk and several changes at once. So are keeping every other byte when a word is removed, leaving a refused file as it was, finding your file, even through a link, and reporting the lines whose entries were skipped.
- **The hints,** against a model that tries every word, and that those on the screen are for the river as it stands.
- **`--from` and `--to`,** what's printed on quitting, that sittings get different deals, and that a deal or a move with hints averages under half a second on the built-in list.

The verbs whose forms are written out by hand are tested against a table of their forms. The other built-in words have only been spot-checked, and none has been compared with a dictionary.

## The code

| In src/ | What it has |
|-|-|
| river.stet, rules.stet | The game, and the rules that it's proved against |
| words.stet, own_words.stet | Word lists, and the player's file |
| sitting.stet, word_format.stet | What typing and a word file have to mean, for the proofs |
| built_in.stet, inflect.stet, words/ | The built-in stems, and their endings |
| search.stet, hints.stet | The search for where each word leads, and the hints that it gives |
| spot.stet, proofs/search.stet | Why the search finds the fewest words, for the proofs |
| proofs/removal.stet | Why a removal leaves a file's other words alone, for the proofs |
| crossing.stet, deal.stet | A crossing and its par, and choosing one at random |
| app.stet, view.stet, picture.stet, main.stet | The state, the keys and the screen |
| model.tests, picture_model.tests | Plain models of a sitting and of the picture, for the tests |
