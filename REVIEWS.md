# Reviews

## 2027-01-08, after `give` (c57094b)
No bug found.

### What was tried, on the built server
- 14,670 random commands by four gardeners, over 106 garden years and 978 kills, beside a separate model of the rules. The two agreed on what's accepted, on the order of a gift's refusals, and on `plants`, `show`, `gardeners`, `news`, `shade` and a place's `almanac`.
- 90 connections of 30 gardeners sowing, giving and harvesting at once, as hours passed. Nobody had seven plants, and after a kill the counts matched the replies.
- The edges of numbers, places, line length and pace, a line cut short by a hang-up, odd text in speech and passwords, and a client that never reads.
- Each saved file cut short, changed or removed, the folder replaced or removed in use, a second server through a link, and a disk that refuses writes. The server either kept the whole garden or refused, and never confirmed what it hadn't saved.
- A gift in the garden that was saved before there was fruit, and the garden with every ledge planted.

### Gaps for the owner to decide
Each follows the rules as they're written, but could hurt a gardener.
1. **An old password that wasn't UTF-8 lets a stranger in.** ann joined on an old build with ten Windows-1251 letters. On this one, ten 0xff bytes log in as her, and whoever does that can now give her plants away.
2. **Gifts can pass on a fruit that's nearly grown.** ann gave cy a full-grown fern with 29 of the 36 energy for a fruit, and cy picked that fruit. Friends or spare accounts can repeat this, though the ticket wants nobody to win a year with fruit that others grew.
3. **Unwanted gifts can bury the news of a pruning.** bo pruned ann's tree, and then kept giving her seedlings in the dark. After 29 gifts, the notices of her plants' deaths had pushed his cut out of her `news`. It took ten garden years.
4. **Unwanted gifts can stop a gardener from sowing.** After six from bo, ann's `plant` was refused until she uprooted one. She can't decline them.
5. **A gift silently ends permission to prune,** even if the plant is given back. This is the open question in NOTES.md.
6. **Behind the tunnel that README.md advises, one stranger can keep others out.** From one address, 100 weak passwords stopped the next sign-up, and about 15,000 connections that never signed in stopped the next connection. Wrong guesses at ann's password held off her own login for a second or two.
7. **49 free accounts can plant every ledge,** which leaves a newcomer nowhere to sow.

### What's called proved
On a scratch copy, each of these slips left its function's claims proved. The committed code has none of them, and README.md now calls these jobs only tested.
- `login` looks up the right gardener, and then checks the password against bo's hash.
- The connection says that a gift was made, without running the command.
- `shade` leaves out every loss to a tree.
