# Reviews

## 2027-01-08, at 7948b05

I found one small bug, in how long a message lasts, and none in the river's rules, par or the word file. The first question for the owner matters more than that bug.

### What I tried
All of it was in the built program, in a terminal.
- 11,250 random steps in 75 sittings, against a separate model, on screens from 80 by 20 to 100 by 30. They had 91 added words, 102 removals and 28 deals. The readings, dead ends, count, par, best, "Solved" and the file always matched.
- Removing a word twice, adding it again, and removing a crossing's first word, its goal and a played word, or the goal of a dropped crossing.
- Word files with comments, mixed line endings and stray bytes, behind a link or in a pipe. Files that were deleted, cut short, added to, or replaced by a folder or by UTF-16 during play.
- One game removing 64 words while another added 64 to the same file. Every change was kept.
- Two lists of 400,000 words. Hints, par, `+` and `-` each took under 3 s in a crossing, and 28 deals took 2 to 5.4 s. A river of 100,000 letters, and resizing down to 1 by 1.
- Slow, odd and large pastes. One of 12 MB stopped at its first refused word. One of 30 MB added letters to that word, which I don't count, since no player would paste it.

I didn't try a file that I may not write, since I ran as root, nor a failing disk.

### Bugs
1. **A key that doesn't change the draft can still clear a message.** Nothing else is lost.
   - Input: with the built-in list, type `heart hearth h`, with Space after each word. The game says that "h" isn't in the word list. Press →.
   - Right answer: that message stays. `h` is still typed, and NOTES.md says that the reason is shown until the draft changes.
   - What it did: the message became `North is behind by "h". Type a whole word that fits, or → to fill it in.`
   - NOTES.md says the same of two other messages, which also go. With `--words no/such/w.txt`, type `heart hearth h+` and press →, and the failed save's reason goes. Play `heart` and press Ctrl-P and then Esc, and the advice to press Ctrl-N goes.

### For the owner to decide
I saw each of these but the last, which NOTES.md names. None counts as a bug.
1. **Should a typed hyphen be able to delete a word unnoticed?** With "re" in my file, as in many a pasted dictionary, I typed `re-enter`. That took "re" out of the file for good, and the next letter cleared the message. The ticket asks for both. There's no undo, and `+` only puts a word back where it fits.
2. **Is it enough that a paste ignores `-` only if the terminal marks it as a paste?** tmux's `paste-buffer` without `-p` doesn't. Pasted that way, the ticket's "zorb- " removed "zorb" from the file.
3. **Should Ctrl-P's advice warn that the river will be lost?** It says to press Ctrl-N first. After Ctrl-N and Ctrl-P, Backspace can't bring the river back. Ctrl-Q also loses an unfinished river, without asking or printing it.
4. **Should `-` refuse a crossing's first word?** With "heartland" in my file and `--from heartland --to land`, I removed "heartland" and quit. The game printed those options to share, and then refused them with exit code 2.
5. **Should `-` remove a word that reached the file after the game started?** With "blick" put there during play, `-` said "isn't listed, so there's nothing to remove", and left it in the file for next time.
6. **The two questions in NOTES.md stand.** A crossing, even a dropped one, keeps `-` from removing a word that it needs. Playing "heartland" and removing it solved heart to land at "2 under par".
7. **Should the built-in list have more forms of its own words?** It refuses "buildings", "conversations", "opportunities", "volcanoes", "stomachs" and "labeled".
8. **Should a failed removal say that the word may be gone?** If the disk fails at the last step, the game says that the word couldn't be removed, though the file may have lost it.
