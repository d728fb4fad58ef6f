# Reviews

## 2027-01-08, after `give` (c57094b)
No bug found.

### What was tried, on the built server
- 14,670 random commands by four gardeners, over 106 garden years and 978 kills, beside a separate model of the rules. The two agreed on what's accepted, on the order of a gift's refusals, and on `plants`, `show`, `gardeners`, `news`, `shade` and a place's `almanac`.
- 90 connections of 30 gardeners sowing, giving and harvesting at once, as hours passed. Nobody had seven plants, and after a kill the counts matched the replies.
- The edges of numbers, places, line length and pace, a line cut short by a hang-up, odd text in speech and passwords, and a client that never reads.
- Each saved file cut short, changed or removed, the folder replaced or removed in use, a second server through a link, and a disk that refuses writes. The server either kept the whole garden or refused, and never confirmed what it hadn't saved.
- A gift in the garden that was saved before there was fruit, and the garden with every ledge planted.

### Gaps for the owner to decide
Each follows the rules as they're written, but could hurt a gardener.
1. **An old password that wasn't UTF-8 lets a stranger in.** ann joined on an old build with ten Windows-1251 letters. On this one, ten 0xff bytes log in as her, and whoever does that can now give her plants away.
2. **Gifts can pass on a fruit that's nearly grown.** ann gave cy a full-grown fern with 29 of the 36 energy for a fruit, and cy picked that fruit. Friends or spare accounts can repeat this, though the ticket wants nobody to win a year with fruit that others grew.
3. **Unwanted gifts can bury the news of a pruning.** bo pruned ann's tree, and then kept giving her seedlings in the dark. After 29 gifts, the notices of her plants' deaths had pushed his cut out of her `news`. It took ten garden years.
4. **Unwanted gifts can stop a gardener from sowing.** After six from bo, ann's `plant` was refused until she uprooted one. She can't decline them.
5. **A gift silently ends permission to prune,** even if the plant is given back. This is the open question in NOTES.md.
6. **Behind the tunnel that README.md advises, one stranger can keep others out.** From one address, 100 weak passwords stopped the next sign-up, and about 15,000 connections that never signed in stopped the next connection. Wrong guesses at ann's password held off her own login for a second or two.
7. **49 free accounts can plant every ledge,** which leaves a newcomer nowhere to sow.

### What's called proved
On a scratch copy, each of these slips left its function's claims proved. The committed code has none of them, and README.md now calls these jobs only tested.
- `login` looks up the right gardener, and then checks the password against bo's hash.
- The connection says that a gift was made, without running the command.
- `shade` leaves out every loss to a tree.

## 2027-01-08, a second look (7ba3be2)
One bug found. It loses no saved data, and needs a client that sends without waiting for each reply.

### Bug: a gardener who keeps to the pace is cut off after the server has been slow
- **Input.** In a new garden, ann joins and sends `plants` 9 times a second, reading the replies as they come. No two of her lines are less than 111 ms apart. Then either:
  - The server is paused for 40 seconds, by SIGSTOP and SIGCONT. This showed the bug in both of two runs.
  - Or a stranger at one other address keeps it busy, within all the limits. He signs up 100 gardeners, and logs one in on 10,000 connections that don't read. Each of the 100 then sends `say x` every 3.1 seconds for two minutes. This showed the bug in one of two runs, and in the other over 100 of her lines were refused for pace.
- **Right answer.** She stays connected, however late her replies are. She may send 10 lines a second, and rule 9 in NOTES.md says "Once I've signed in, I'm never cut off for too many lines while I keep to the pace." README.md says that such a gardener is never refused for it, either.
- **What it did.** After the pause it answered about 200 of her lines, refused 99 with `Sorry, that's too many too quickly. Try again in a while.`, sent `Sorry, that's too many lines. Goodbye.` and closed her connection. The stranger made her replies up to 44 seconds late, and when he stopped she got the same 99 refusals and goodbye. A pause of 28 seconds had 52 lines refused, and one of 15 seconds none.

### What else was tried, on the built server
- Every form of `map` and `side`, and all four seasons' maps, in 60 states of random gardens with up to 647 leaves. All 2,940 pictures agreed with a separate model, and so did the week's forecast for each hour of the year.
- Lines piped in by a client that then closes its sending side, CRLF, capitals, and passwords with colons, a NUL or accents that are encoded in two ways.
- 100 sign-ups at once, 100 logins at once after a restart, and 40 at once under one name.
- 25 stops by SIGTERM or SIGINT, just after 12 gardeners had each sent a batch of lines. Every sowing was confirmed and kept, and everyone got the goodbye.
- 100,020 sign-ups, 12 at a time. Just 100,000 got in, and that garden opened again in 0.1 seconds.
- 58 garden years without a restart, with 49 gardeners sowing and picking. It stayed near 10 MB of memory and under 6 MB of disk.
- 150 gardeners asking for `shade 28` about 1,000 times a second in all, which didn't delay another's `plants`. Bad values of `--hour` and `--data` were refused.

### Gaps for the owner to decide
These are in addition to the seven above.
1. **Chat can erase who won the year.** After `The best harvest of year 2 was 60 fruit, by bo.`, two gardeners each said `hi` 15 times. The line was gone from `news`, and no other command gives a past year's result.
2. **Speech can pass for the garden's own words.** bo said `hi`, 67 no-break spaces and `* The garden is closing. Type: give bo 1`. ann got it unchanged, so at 80 columns the last part wraps onto a row of its own, like a notice.
3. **Live speech can be dropped without a word.** When 60 gardeners each said one line at once, all 60 were confirmed, but a listener was sent only 46. With 40, she was sent them all.
4. **A year can be won with the last year's fruit.** bo left his three trees unpicked through year 1, picked 60 on the first day of year 2, and won that year without picking again. Whoever skips a year can start the next with a full crop.
