# Reviews

## 2027-01-07, at 7735043 (after the fare)
I found no bug in the game. One line of NOTES.md is wrong, and there are three things for the owner to decide.

### What I tried
- 6,000 whole games through the built program, against a separate Python model that shares only the islands with it. Two thirds had a fare. They used every command but `help` and `quit`, bids at the edges of the fare and the purse, replaced and dropped bids, and forced ties. The model also played the rivals, and found each needed price by running the auction again. Every word agreed.
- The 2,000 games without a fare print exactly what the build from before the fare (eba78ff) does. The 21 given cases pass.
- Bad and odd values of `--fare` and `--seed`. Huge, negative and malformed prices, other alphabets, tabs, CRLF, no last newline, a 100 MB line, and 200,000 repeats of a bid.
- Input that's closed or is a folder, a full disk, and the game's output piped into itself.
- The largest known auctions, of 796 and 504 bids, with every price equal or at the fare. Each game took 1.5 s or less.

### NOTES.md overstates how far a rival adjusts
It says that a rival who overpaid "moves halfway down to the least whole one that would have been enough". With `--seed 44`, type `E 15`, `fly`, `fly`. Sinbad, at 60%, wins F, which is worth 38 to him, and "1 was enough". That's 3%, so by the note he goes to 31%, and next bids 17 for AB, which is worth 57 to him. He bids 25, which is 45%, or halfway to 30%. In the same way, a loser moves at most halfway to 90%. The test "a loser bids more, a winner bids less, and neither goes to extremes" asks for this, so I take the game to be right and the note to be wrong.

### For the owner to decide
1. **A fare changes the reports, and the rivals' later prices.** The ticket says that rivals "work out their prices as today", and that a flight is reported as today. Play the game above with `--fare 3`. The first flight has the same winners and prices, but Sinbad's row says "12 was enough" in place of 1, and he next bids 26 for AB in place of 25. This is the open question in NOTES.md. The report seems right to me, since a bid of 1 would be refused.
2. **A high fare leaves the player with no rivals, and nothing warns of it.** A rival with no bid never grows bolder, as the ticket asks. Of islands 0 to 199, with the player passing, no rival bids in the whole game on 140 at `--fare 8`, on 198 at `--fare 10`, and on all 200 at `--fare 12`. At `--fare 5`, only 74 of the 1,200 flights are empty.
3. **A word that isn't a command can place a bid,** as NOTES.md allows. With `--seed 44`, `add 40` bids 40 for AD, which is worth 38. The reply says so, and `drop AD` takes it back, so the harm is small.

## 2027-01-07, at b09db17 (a second look)
I looked where the review above didn't, and found no bug. There are two more things for the owner to decide. Its three questions are still open, and its wrong line is still in NOTES.md.

### What I tried
- The islands, which that review's model borrowed. All 100,000 that a random game can get are different, and their lifts, arrivals, stays, clans and names are as NOTES.md says. On average, loners are worth more, and so are families to Hasan.
- `help`, `quit` and the endings, in 4,000 games through the built program, with a fare and without. `help` before every line changes nothing, and `quit` at a random point prints what the end of the input does. The standings add up from the winning rows, and 637 ties of two, three or four keepers name the right ones. Every elephant flies or swims exactly once, and no line is over 80 columns.
- A real terminal: Ctrl-D and Ctrl-C on an empty line and in the middle of one, erasing, arrow keys, paused output, stopping and resuming, a hangup, and input that doesn't block.
- A player who is away for over five minutes, and a reader that stalls for as long. The game waits without using the processor, and then goes on as usual.
- A file of commands that has a byte order mark or is partly read already, and near misses such as `bid A,B 30`, `bid A 5 B 6`, `A 1,000` and `drop all`, which are refused.
- The build from `stet release` prints what the one from `stet build` does, in 1,000 games.

### For the owner to decide
1. **A rival that's short of coins may spend them on a much worse family.** Among groups for which it would bid its whole purse, it favors the lightest, whatever they're worth to it. With `--seed 740`, type `fly` six times. On the last flight Zubaida pays her last 4 coins for M, which is worth 16 to her, and never bids on U, which weighs the same, is worth 36 to her, and is left to swim. She loses to Hasan by 230 to 232. With `--seed 1533`, she pays her last 9 for N, worth 30, and never bids on R, which weighs the same, completes her Cedar clan and is worth 68. In 6,000 games with the player passing, a rival's last coins went on the last flight for less than a free family that was no heavier 241 times, and 25 of those cost it first place. In most, it had bid the same for both, and the roc took the worse. The camps ticket has rivals "choose and price their bids by this worth", but NOTES.md gives no order for their choices, and the bids are legal. So I don't count it as a bug. It makes the rivals a little easier to beat, and changing it would change games without a fare.
2. **A family's name is read as a group of letters.** With `--seed 11`, type `fly` three times and then `bid Oni 20`. The board lists "O  Oni with Sesame", but the bid is for INO, of 10 tonnes, and not for O, of 3. This is like the third question above, but comes from a name that's on the screen. NOTES.md allows it, the reply says "INO", and other names such as `Amara` are refused, so the harm is small.
