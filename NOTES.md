# Notes

## Rules that always hold
1. Each unit of sunlight is absorbed at most once, by the first leaf or rock it meets.
2. My plant grows only with energy it has stored.
3. Pruning removes exactly the branch that I chose, what grows from it and the fruit on it.
4. Nobody prunes my plant without my permission.
5. Nothing grows into rock, or into a place where something already grows.
6. The almanac tells the truth, about where the beam will go and about whose leaves take my light.
7. What the garden has told me is done stays done, even if the server crashes.
8. Only a later notice about my own plants can push such a notice out of my news.
9. Once I've signed in, I'm never cut off for too many lines while I keep to the pace, however slow the server is.
10. A plant's shoots and fruit together never cost more than its seed and the light that it has caught.
11. Each fruit is counted at most once, only when it's picked, and only for the gardener who owned the plant when it bore that fruit.
12. Nobody gives my plant away but me.
13. A gift changes nothing about how a plant grows, or when it dies.
14. Nobody ever has more than six plants.
15. Nobody gives me a plant while I don't accept gifts.
16. Only a later best harvest can push a best harvest out of the news.

## Other rules
- A ray meets one cell on each level, and a leaf fills its cell. Stakes cast no shade and take no room.
- Each hour the light is absorbed first, and then the plants grow. The older plant gets a cell that two want.
- A seed holds the energy for 3 shoots, and a plant stores enough for 12. Light beyond that is wasted, but still counts as caught.
- Each night halves a leaf's recent light, rounding down. Of equally lit leaves, the newest leads. With no recent light and no stake, a plant doesn't grow.
- Nothing grows above level 14, so nobody can cap the opening.
- A staked plant grows toward and around the top of its stake, in place of its best light, until it's unstaked.
- A vine needs support only as it grows, and stays when its tree or stake goes.
- Permission to prune is for one plant and one gardener, and lasts until the owner takes it back or gives the plant away. Nobody is told that a gift has ended their permission, and it doesn't return if the plant does. Only the owner may uproot.
- Everyone accepts gifts until they send `gifts off`, in old gardens too. `gifts off` and `gifts on` get the same reply even if that was already so, tell nobody, and don't count as speech.
- A gardener who accepts gifts isn't asked about each, and needn't be signed in. The plant is then wholly theirs: they may give it on or back, and later notices about it go to them. The giver keeps their fruit counts and notices.
- A gift keeps its energy, so its new owner may pick a fruit that the giver's light mostly paid for.
- A gift is refused for the first of these that's so: there's no such gardener, there's no such plant, it isn't the giver's, it's a gift to oneself, the other gardener doesn't accept gifts, it has fruit on it, or they have 6 plants.
- Pruning gives no energy back, and the plant may grow into the same place again. Shoot 1 can't be pruned, since that would be uprooting.
- A plant's or a shoot's number is never used again, so a late command can't hit a newer one.
- A plant withers on its 29th night since it last caught light, or since it was sown.
- A fern dies of old age on its 56th night since it was sown, a vine on its 84th and a tree on its 112th, whatever a gardener does. If it also withers that night, only the notice of withering is sent. Those are the two ways to lose a plant without its owner's say.
- At its turn to grow, a plant that has its most shoots and a full store spends the whole store on one fruit. So it never adds a shoot and a fruit in one hour. The fruit sets on the shoot with the most recent light among those that have none, the newest of equals, even if that's no light. If every shoot has one, the plant keeps its energy.
- Fruit takes no room, casts no shade and stays on its shoot from year to year. It's lost with its shoot. The reply to `prune` or `uproot`, and the owner's notice of a cut, then say how much fell. The notice of a death doesn't.
- Only the owner may pick, even where others may prune. Anyone else is told that, whether or not the plant has fruit.
- Fruit counts for the year in which it's picked, however long it has hung. When a year in which anyone picked ends, a public line names all who picked the most, alphabetically, just before "It's spring now." Each count for the year then starts again at 0.
- `gardeners` lists whoever has a plant or has picked this year, by this year's fruit, then by recent light, then by name.
- In a garden that was saved before there was fruit or old age, the plants have no fruit, and their lives count from when it's first opened.
- `almanac` supposes that today's leaves stay as they are. So does `shade`, except that a plant neither takes light nor loses any from the night that it will die of old age. It doesn't foresee withering, and it leaves out the light that a gardener's own leaves take from each other.
- A season's map has one mark for each spot: its light in tens, rounded up, or + for over 90 units.
- Time stands still while the server is stopped, or can't save.
- A gardener may allow 20 others to prune each plant. The garden takes 100,000 gardeners, and 100 tries at signing up an hour from one address. A weak password uses up a try.
- A name is 2 to 16 letters, digits or hyphens, starts with a letter and ignores case. A password is one word of 8 characters or more, in UTF-8, that fits on a `login` line. It can't be changed or recovered.
- `news` is one list, oldest first, of the last 30 best harvests, the last 30 other public lines, the gardener's last 30 notices about their own plants (prunings by others, witherings and deaths of old age) and their last 30 notices of permission, which include those of gifts. Notices that were saved before those were kept apart all count as being about plants, and best harvests that were saved before they were kept apart count as other public lines.
- `* You missed some news.` is sent just when a line for that gardener came after the connection's welcome, and was pushed out before it could be sent. Their own speech counts. The warning isn't in `news`.
- Long speech may wrap on a listener's screen so that part of it looks like a notice.
- An `allow` for someone who's already allowed gets the usual reply, and sends no notice.
- After a burst, a gardener may send 10 lines a second and 20 of `say`, `allow`, `revoke` and `give` a minute, and an address may send 100 lines a second. After sign-in every line but `quit` counts, even a blank or mistyped one, and is refused if it's over.
- The 100th line in a row on one connection that's refused for pace gets `Sorry, that's too many lines. Goodbye.` instead, and that connection closes. The gardener's others stay open, and they may log in again.
- That goodbye also waits until the connection has sent, since its welcome, more than 200 lines plus one for each tenth of a second. Lines that were sent ahead of the welcome count too, and earn no time.
- A line that's over only the address's pace counts among those 100, but the goodbye waits for one that's over the gardener's own.
- Before sign-in a connection may send 20 lines, counting blank and refused ones. A 21st, whatever it says and however long, isn't carried out. It gets that same goodbye, and the connection closes.
- After a goodbye, what a client still sends is discarded for at most a second, so that the goodbye reaches it. Nothing limits how often it may connect again.
- The connection closes after a wrong password, a line of over 400 bytes, or before sign-in any line that isn't `join`, `login`, `help` or blank. It also closes after 5 silent minutes before sign-in, or 4 silent hours after.
- A `login` whose password has too little UTF-8 is refused for that whatever the name, even one that no gardener could have. Its characters are counted in NFC, as they are for `join`.
- Accounts are free and nothing removes one, so 49 of them can plant every ledge.
- The server speaks plain TCP, and one gardener may hold any number of connections.
- Behind a tunnel everyone has one address, and shares its limits on sign-ups, lines, connections and wrong passwords.
