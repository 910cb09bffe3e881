# Notes

## Open questions
- Should `-` also fail if only the file is missing? An unplugged drive can leave its mount point as an empty folder. A word file that was directly in it then looks deleted, so `-` says "removed", and the word comes back with the drive. For now that stays, since a deleted file mustn't stop a removal.

## Rules that must always hold
1. Both banks spell the same letters, as far as the shorter one reaches.
2. The banks share a word break only at the start and at the finish.
3. A finished river has two different readings.
4. My word is played, on the bank that's behind, if it's listed and it fits. Any other word changes nothing.
5. I'm told of a dead end when no listed word fits, and only then.
6. Taking a word back leaves the river just as it was before that word.
7. A word that I add counts at once and the next time I play, and adding it loses no other word.
8. A word file that's refused stays as it was, byte for byte.
9. Undoing Ctrl-N gives me just the river and letters that I had, and its words can be taken back one by one as before.
10. Every crossing that I'm given can be solved in exactly par words, and never in fewer, with my word list as it stands. Every word in its river is listed.
11. I'm told "Solved" exactly when the river is finished and a bank ends in the goal. The river always begins with the given word.
12. Every rule of an ordinary river holds in a crossing, except that its first word stays.
13. A word that I've removed stops counting at once, and the next time I play. Removing it neither loses nor adds any other word.
14. A word leaves my file only when I press `-` twice in a row on it, and I'm told that it was removed only once it's gone.
15. From 80 by 20 up, I can read why my word was refused until I change it or the river, or a newer message takes its place.

## Other rules
- North opens. South can't answer with the same word, so an opening word that only itself would match is a dead end.
- A word may be shorter than the overhang, and its bank then plays again: under "notable", "no" leaves "table".
- A word may be used twice, so a player who finds a loop can make a river of any length.
- An overhang that some word fits isn't a dead end, even if no finish can be reached from it. Only the hints say that.
- A dead end doesn't end the game, since a word can be taken back or added. A finish can be taken back too, and still counts toward the best.
- A refused word stays where it was typed, to be corrected. Its reason is shown in place of a dead end's message until the draft changes. So are letters that don't match the overhang, and a `+` or `-` that couldn't change my file. Letters that match never hide a dead end.
- When Space refuses a word, its reason takes the place of whatever `+` or `-` said.
- Ctrl-N doesn't ask first. While the new river has no word and nothing is typed, Backspace brings back the dropped river, finished or not, with the letters that were typed under it, and the screen says so. A message that those letters were refused or couldn't be saved doesn't come back.
- Playing a word in the new river forgets the dropped one, even if that word is taken back, and so does a deal. Typing, a refused word, a failed save or removing a word doesn't.
- Ctrl-N on a river with no words only clears what's typed, so pressing it twice loses nothing.
- Capitals are read as small letters, and other characters are ignored. A paste is played as far as its first refused word.
- Ctrl-H counts as Backspace and Ctrl-J as Enter, since those keys can arrive that way.
- `+` only adds a word that fits. If the word can't be saved, the player is told, and it isn't added. At 80 columns or more the reason always shows. To make room, the path loses its start, and then a very long word its end.
- What `-` says takes only the first row of the message, so it doesn't hide a dead end that the removal has made. A very long word loses its end. If my file can't be changed, that's shown as a failed save is.
- Even a key that has no job withdraws `-`'s question, but waiting or resizing doesn't. A message that the question replaced doesn't come back.
- `-` never makes a word file or a folder, so it fails if even the usual folder is missing. A read-only file or folder only stops it if the word is there. If the disk fails at the last step, I'm told of the failure and the word still counts, though the file may have lost it.
- A missing word file counts as empty. One that can't be read stops the game from starting. If it's a symbolic link, words are read and saved where the link leads.
- A word file that's refused stops the game from starting: it exits with 1, names the file and says to save it as UTF-8. If the file becomes so during play, `+` and `-` fail with that reason. Other bytes that aren't UTF-8 only cost the entry that they're in.
- From 80 by 20 up, the screen shows the picture, the message, at least the latest line of each reading, the hints and the key help together. Below 23 rows, or 24 in a crossing, it leaves out the blank rows between them. A goal that's too long for its row loses its end, so that the count and par still show.
- From 80 by 20 up, a message's whole reason and advice show. To make room, a word or an overhang that it quotes loses its end, the longer one first. That's sooner under a first row from `-` or Ctrl-P.
- The best river is the longest that was finished in this sitting, or the earlier of two that tie. It isn't saved.
- Par is always counted from the first word, whatever has been played since. It rises at once if `-` closes the shortest way, in a dropped crossing too.
- A crossing says how to solve it whenever my count is 0, so again if I take all my words back.
- Ctrl-P's advice to press Ctrl-N first takes only the first row of the message, so it never hides a dead end or a refusal, and stays when Space refuses a word.
- If my list leaves no other crossing with a par of 3 to 6, Ctrl-P says so and changes nothing.
- A crossing's options are printed after Ctrl-C too, and whether or not it's solved. Those of a dropped crossing aren't.
