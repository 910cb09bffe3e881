# Reviews

## 2027-01-08, at 7948b05

I found one small bug, in how long a message lasts, and none in the river's rules, par or the word file. The first question for the owner matters more than that bug.

### What I tried
All of it was in the built program, in a terminal.
- 11,250 random steps in 75 sittings, against a separate model, on screens from 80 by 20 to 100 by 30. They had 91 added words, 102 removals and 28 deals. The readings, dead ends, count, par, best, "Solved" and the file always matched.
- Removing a word twice, adding it again, and removing a crossing's first word, its goal and a played word, or the goal of a dropped crossing.
- Word files with comments, mixed line endings and stray bytes, behind a link or in a pipe. Files that were deleted, cut short, added to, or replaced by a folder or by UTF-16 during play.
- One game removing 64 words while another added 64 to the same file. Every change was kept.
- Two lists of 400,000 words. Hints, par, `+` and `-` each took under 3 s in a crossing, and 28 deals took 2 to 5.4 s. A river of 100,000 letters, and resizing down to 1 by 1.
- Slow, odd and large pastes. One of 12 MB stopped at its first refused word. One of 30 MB added letters to that word, which I don't count, since no player would paste it.

I didn't try a file that I may not write, since I ran as root, nor a failing disk.

### Bugs
1. **A key that doesn't change the draft can still clear a message.** Nothing else is lost.
   - Input: with the built-in list, type `heart hearth h`, with Space after each word. The game says that "h" isn't in the word list. Press →.
   - Right answer: that message stays. `h` is still typed, and NOTES.md says that the reason is shown until the draft changes.
   - What it did: the message became `North is behind by "h". Type a whole word that fits, or → to fill it in.`
   - NOTES.md says the same of two other messages, which also go. With `--words no/such/w.txt`, type `heart hearth h+` and press →, and the failed save's reason goes. Play `heart` and press Ctrl-P and then Esc, and the advice to press Ctrl-N goes.

### For the owner to decide
I saw each of these but the last, which NOTES.md names. None counts as a bug.
1. **Should a typed hyphen be able to delete a word unnoticed?** With "re" in my file, as in many a pasted dictionary, I typed `re-enter`. That took "re" out of the file for good, and the next letter cleared the message. The ticket asks for both. There's no undo, and `+` only puts a word back where it fits.
2. **Is it enough that a paste ignores `-` only if the terminal marks it as a paste?** tmux's `paste-buffer` without `-p` doesn't. Pasted that way, the ticket's "zorb- " removed "zorb" from the file.
3. **Should Ctrl-P's advice warn that the river will be lost?** It says to press Ctrl-N first. After Ctrl-N and Ctrl-P, Backspace can't bring the river back. Ctrl-Q also loses an unfinished river, without asking or printing it.
4. **Should `-` refuse a crossing's first word?** With "heartland" in my file and `--from heartland --to land`, I removed "heartland" and quit. The game printed those options to share, and then refused them with exit code 2.
5. **Should `-` remove a word that reached the file after the game started?** With "blick" put there during play, `-` said "isn't listed, so there's nothing to remove", and left it in the file for next time.
6. **The two questions in NOTES.md stand.** A crossing, even a dropped one, keeps `-` from removing a word that it needs. Playing "heartland" and removing it solved heart to land at "2 under par".
7. **Should the built-in list have more forms of its own words?** It refuses "buildings", "conversations", "opportunities", "volcanoes", "stomachs" and "labeled".
8. **Should a failed removal say that the word may be gone?** If the disk fails at the last step, the game says that the word couldn't be removed, though the file may have lost it.

## 2027-01-08, at 2d2e8dc

This is a second review of the same code, and looks where the first didn't. I found one very small bug, and none in the hints, the readings or the word file. The bug and the questions above are still open.

### What I tried
I ran the built program in a terminal.
- Hints, on 1,974 screens, against a separate model, in ordinary rivers and dealt crossings, and after `+`, `-`, taking back and undoing Ctrl-N. Each row's words, their order and "+N more" always matched.
- Readings that wrap and scroll, after each word of a 130-word river, on 11 sizes of screen, with and without hints. No word was joined, split or skipped.
- Sixty games that were sent SIGKILL, SIGTERM or SIGHUP around a `+` or `-`, and writes that hit a limit on file size. The file was always wholly old or wholly new, and the next save worked after the kills.
- A word file or its folder that became a link, was pointed elsewhere or was restored during play. Changes went where the path then led. A file keeps its mode, but a change parts it from its hard links.
- Odd options, paths, `HOME` and `XDG_DATA_HOME`, redirected input and output, signals, a closed terminal, and some 30 unusual keys and pastes.
- Fifty deals on lists of about 400,000 words made from English stems, each in 1.1 to 2.1 s. Memory leveled off at 19 MB over 300 deals with the built-in list.

I also read the built-in stems against the rules for endings, and noticed no misspelling, though I had no dictionary. A file that I may not write is still untried, since I ran as root.

### Bugs
1. **A very long draft hides why it's refused.** It takes a held key or a paste with no spaces, and nothing is lost.
   - Input: at 80 by 24, type `a` 160 times, and then Space.
   - Right answer: the message says that it isn't in the word list. NOTES.md says that a refused word's reason is shown, and README.md that it all fits from 80 by 20 up.
   - What it did: both rows of the message held only `"aaaa…`. The advice to press Esc is gone by 125 letters, and the whole reason by 150. After `heart`, 160 `x`s likewise hide that they don't match.

### For the owner to decide
I saw each of these. None counts as a bug.
1. **Should a dealt crossing be one that a friend can play?** Its two words are built in, but its solution may need mine. With the 26 single letters in my file, 12 of 20 deals couldn't be started without that file, such as `--from koala --to orchard`, which exits with 2. "To share this crossing" gives no warning.
2. **Should single letters in a pasted dictionary count?** Many dictionaries list them, and README.md suggests pasting one. With A to Z in my file, `quiz q u i z` is a finished river, and any other overhang can be spelled out that way too.
3. **Should `-` say "removed" when the file's whole folder is away,** as on an unplugged drive? With "zorb" in `d/w`, I renamed `d` during play. `-` said that "zorb" was removed, but the file kept it, so it would count again once the folder was back. The ticket allows that for a missing file. `+` fails there.
4. **Should `+` save a word that has lost an accented letter?** Typing `café+` put "caf" in my file, with no warning. In the file, "café" would be skipped and reported.
5. **Should Alt clear what's typed?** Alt and a key arrive as Esc and that key. After `he heart ar`, Alt-Backspace cleared `ar` and also took back "heart", and Alt-B replaced `ar` with `b`.
6. **Should Ctrl-C wait behind other keys?** With 400,000 words, Ctrl-P pressed 15 times in half a second, as if held, kept Ctrl-C waiting for 17 s.
7. **Should Ctrl-P replace what `-` said?** With "zorb" in my file, type `heart zorb-` and press Ctrl-P. Its advice takes the place of "was removed", though the ticket says that lasts until I change or play what's typed. This is best settled with the first review's bug.
