# Reviews

## 2027-01-07, at 7735043 (after the fare)
I found no bug in the game. One line of NOTES.md is wrong, and there are three things for the owner to decide.

### What I tried
- 6,000 whole games through the built program, against a separate Python model that shares only the islands with it. Two thirds had a fare. They used every command but `help` and `quit`, bids at the edges of the fare and the purse, replaced and dropped bids, and forced ties. The model also played the rivals, and found each needed price by running the auction again. Every word agreed.
- The 2,000 games without a fare print exactly what the build from before the fare (eba78ff) does. The 21 given cases pass.
- Bad and odd values of `--fare` and `--seed`. Huge, negative and malformed prices, other alphabets, tabs, CRLF, no last newline, a 100 MB line, and 200,000 repeats of a bid.
- Input that's closed or is a folder, a full disk, and the game's output piped into itself.
- The largest known auctions, of 796 and 504 bids, with every price equal or at the fare. Each game took 1.5 s or less.

### NOTES.md overstates how far a rival adjusts
It says that a rival who overpaid "moves halfway down to the least whole one that would have been enough". With `--seed 44`, type `E 15`, `fly`, `fly`. Sinbad, at 60%, wins F, which is worth 38 to him, and "1 was enough". That's 3%, so by the note he goes to 31%, and next bids 17 for AB, which is worth 57 to him. He bids 25, which is 45%, or halfway to 30%. In the same way, a loser moves at most halfway to 90%. The test "a loser bids more, a winner bids less, and neither goes to extremes" asks for this, so I take the game to be right and the note to be wrong.

### For the owner to decide
1. **A fare changes the reports, and the rivals' later prices.** The ticket says that rivals "work out their prices as today", and that a flight is reported as today. Play the game above with `--fare 3`. The first flight has the same winners and prices, but Sinbad's row says "12 was enough" in place of 1, and he next bids 26 for AB in place of 25. This is the open question in NOTES.md. The report seems right to me, since a bid of 1 would be refused.
2. **A high fare leaves the player with no rivals, and nothing warns of it.** A rival with no bid never grows bolder, as the ticket asks. Of islands 0 to 199, with the player passing, no rival bids in the whole game on 140 at `--fare 8`, on 198 at `--fare 10`, and on all 200 at `--fare 12`. At `--fare 5`, only 74 of the 1,200 flights are empty.
3. **A word that isn't a command can place a bid,** as NOTES.md allows. With `--seed 44`, `add 40` bids 40 for AD, which is worth 38. The reply says so, and `drop AD` takes it back, so the harm is small.
