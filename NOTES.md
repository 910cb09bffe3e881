# Notes

## Rules that must always hold
1. Both banks spell the same letters, as far as the shorter one reaches.
2. The banks share a word break only at the start and at the finish.
3. A finished river has two different readings.
4. My word is played, on the bank that's behind, if it's listed and it fits. Any other word changes nothing.
5. I'm told of a dead end when no listed word fits, and only then.
6. Taking a word back leaves the river just as it was before that word.
7. Undoing Ctrl-N gives me just the river and letters that I had, finished or not, and its words can be taken back one by one as before.
8. Every crossing that I'm given can be solved in exactly par words from its first word, and never in fewer, with my word list as it stands. Every word in its river is listed. That goes for a dropped crossing too.
9. I'm told "Solved" exactly when the river is finished and a bank ends in the goal.
10. Every rule of an ordinary river holds in a crossing, except that its river always begins with the given word.
11. A word that I add counts, and one that I remove stops counting, at once and the next time I play. Neither change loses or adds any other word.
12. A word leaves my file only when I press `-` twice in a row on it, and I'm told that it was removed only once it's gone.
13. A word file that's refused stays as it was, byte for byte, and I'm told its name and to save it as UTF-8. At the start the game then exits with 1, and during play `+` and `-` fail.
14. From 80 by 20 up, I can read why my word was refused until I change it or the river, or a newer message takes its place.

## Other rules

### The river
- North opens. South can't answer with the same word, so an opening word that only itself would match is a dead end.
- A word may be used twice, so a loop can make a river of any length.
- An overhang that some word fits isn't a dead end, even if no finish can be reached from it. Only the hints say that.
- A dead end doesn't end the game, since I can take a word back or add one. A finish can be taken back too, and still counts toward the best. The best isn't saved between sittings.

### Keys
- Capitals are read as small letters, and other characters are ignored. Ctrl-H counts as Backspace and Ctrl-J as Enter, since those keys can arrive that way.
- Ctrl-N doesn't ask first, and on a river with no words it only clears what's typed. While the new river has no word and nothing is typed, the screen offers to bring the dropped one back. Only a deal or a played word forgets it, even if that word is taken back.

### Messages
- Every message ends when the river or what's typed changes, and what `+`, `-` or Ctrl-P says replaces whatever one of them said before. When Space refuses a word, that also ends what `+` or `-` said, but not what Ctrl-P said. Even a key that has no job withdraws `-`'s question, but waiting or resizing doesn't. A message that has ended never comes back, not even when I undo Ctrl-N or withdraw the question that replaced it.
- What `-` or Ctrl-P says takes only the first of the message's two rows, so it never hides a dead end or a refusal. A failure to change my file takes both, and so does the report of skipped entries. A refusal, or letters that don't match the overhang, are shown in place of a dead end. Letters that match never hide one.
- From 80 by 20 up, a message's whole reason and advice show. To make room, a path first loses its start. Then a word or an overhang loses its end, the longer one first.

### The screen
- From 80 by 20 up, the screen shows the picture, the message, at least the latest line of each reading, the hints and the key help together. Below 23 rows, or 24 in a crossing, it leaves out the blank rows between them.
- A goal that's too long for its row loses its end, so that the count and par still show.

### Crossings
- A crossing says how to solve it whenever my count is 0, so again if I take all my words back.
- If my list leaves no other crossing with a par of 3 to 6, Ctrl-P says so and changes nothing.
- A crossing's options are printed after Ctrl-C too, and whether or not it's solved. Those of a dropped crossing aren't.

### The word file
- A missing word file counts as empty. One that can't be read stops the game from starting. If it's a symbolic link, words are read and saved where the link leads.
- `-` never makes a word file or a folder, so it fails if even the usual folder is missing. A read-only file or folder only stops it if the word is there.
