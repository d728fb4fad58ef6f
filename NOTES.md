# Notes

## Rules that always hold
1. Each unit of sunlight is absorbed at most once, by the first leaf or rock it meets.
2. My plant grows only with energy it has stored.
3. Pruning removes exactly the branch that I chose, what grows from it and the fruit on it.
4. Nobody prunes my plant without my permission.
5. Nothing grows into rock, or into a place where something already grows.
6. The almanac tells the truth, about where the beam will go and about whose leaves take my light.
7. What the garden has told me is done stays done, even if the server crashes.
8. Only a later notice about my own plants can push such a notice out of my news.
9. Once I've signed in, I'm never cut off for too many lines while I keep to the pace, however slow the server is.
10. A plant's shoots and fruit together never cost more than its seed and the light that it has caught.
11. Each fruit is counted at most once, only when it's picked, and only for the gardener who owned the plant when it bore that fruit.
12. Nobody gives my plant away but me.
13. A gift changes nothing about how a plant grows, or when it dies.
14. Nobody ever has more than six plants.
15. Nobody gives me a plant while I don't accept gifts.
16. Only a later best harvest can push a best harvest out of the news.

## Other rules
These add to what SPEC.md and README.md say.

### Light and growth
- A ray meets one cell on each level, and a leaf fills its cell. Stakes cast no shade and take no room.
- Each hour the light is absorbed first, and then the plants grow. Time stands still while the server is stopped, or can't save.
- A seed holds the energy for 3 shoots, and a plant stores enough for 12. Light beyond that is wasted, but still counts as caught.
- A leaf's recent light is rounded down when it's halved. Of equally lit leaves, the newest leads.
- Nothing grows above level 14, so nobody can cap the opening.
- A plant that has reached the top of its stake goes on growing around it, until it's unstaked.
- A vine needs support only as it grows, and stays when its tree or stake goes.
- If a plant withers on the night that it would die of old age, only the notice of withering is sent. Those are the two ways to lose a plant without its owner's say.
- `almanac` and `shade` suppose that nothing grows, is cut or withers. In `shade`, a plant neither takes light nor loses any from the night that it will die of old age.
- A season's map has one mark for each spot: its light in tens, rounded up, or + for over 90 units.

### Pruning, fruit and gifts
- Permission to prune is for one plant and one gardener, and never runs out by itself. A plant may have 20 such pruners. An `allow` for someone who's already allowed gets the usual reply, and sends no notice.
- A pruned plant may grow into the same place again. A shoot's number is never used again, so a late command can't hit a newer one.
- A plant never adds a shoot and a fruit in one hour. A fruit may set on a shoot with no recent light, and a plant that has one on every shoot keeps its energy.
- Fruit takes no room and casts no shade. If any falls, the reply to `prune` or `uproot`, and the owner's notice of a cut, say how much. The notice of a death doesn't.
- Whoever tries to harvest another's plant is told that only its owner can, whether or not it has fruit.
- A best harvest names its gardeners alphabetically, in a line for everyone just before "It's spring now."
- `gardeners` lists whoever has a plant or has picked this year, by this year's fruit, then by recent light, then by name.
- Everyone accepts gifts until they send `gifts off`. They aren't asked about each, and needn't be signed in.
  - `gifts off` and `gifts on` get the same reply even if that was already so, and tell nobody.
  - A gift is refused for the first of these that's so: there's no such gardener, there's no such plant, it isn't the giver's, it's a gift to oneself, the other gardener doesn't accept gifts, it has fruit on it, or they have 6 plants.
  - Its new owner may give it on or back, gets the later notices about it, and may pick a fruit that the giver's light mostly paid for. The giver keeps their fruit counts and notices.
  - Its pruners aren't told that their permission has ended, and it doesn't return if the plant does.

### News
- `news` is one list, oldest first, of four kinds: best harvests, other public lines, notices about the gardener's own plants (prunings by others, witherings and deaths of old age), and their notices of permissions and gifts.
- The warning of missed news is sent just when a line for that gardener came after the connection's welcome, and was pushed out before it could be sent. Their own speech counts. The warning isn't in `news`.
- Long speech may wrap on a listener's screen so that part of it looks like a notice.

### Accounts
- The garden takes 100 tries at signing up an hour from one address, and a weak password uses up a try. Accounts are free and nothing removes one, so 49 of them can plant every ledge.
- A name is 2 to 16 letters, digits or hyphens, starts with a letter and ignores case.
- A password is one word of 8 characters or more, in UTF-8, that fits on a `login` line. It can't be changed or recovered. Both `join` and `login` count its characters in NFC. A `login` with too little UTF-8 is refused for that whatever the name, even one that no gardener could have.

### Connections and pace
- One gardener may hold any number of connections.
- After a burst, a gardener may send 10 lines a second and 20 of `say`, `allow`, `revoke` and `give` a minute, and an address may send 100 lines a second. After sign-in every line but `quit` counts, even a blank or mistyped one, and is refused if it's over.
- A line that's one too many isn't carried out. It gets `Sorry, that's too many lines. Goodbye.`, and just that connection closes. Before sign-in that's the 21st, whatever it says and however long, counting blank and refused ones. After sign-in it's the first line for which all three of these are so:
  - It's over the gardener's own pace, and not only the address's.
  - It's at least the 100th in a row on that connection to be refused for either pace.
  - Since its welcome, the connection has sent more than 200 lines plus one for each tenth of a second. Lines that were sent after the sign-in but ahead of the welcome count too, and earn no time.
- A connection also closes after a wrong password, a line of over 400 bytes, or before sign-in any line that isn't `join`, `login`, `help` or blank. So it does after 5 silent minutes before sign-in, or 4 silent hours after.
- After a goodbye, what a client still sends is discarded for at most a second, so that the goodbye reaches it. It may log in again, and nothing limits how often it may connect.

### Gardens that an older server saved
- If there was no fruit or old age then, the plants have no fruit, and their lives count from when the garden is first opened.
- If there was no `gifts` command then, everyone accepts gifts.
- Of the news that was saved before its kinds were kept apart, notices of permission count as being about plants, and best harvests count as other public lines.
