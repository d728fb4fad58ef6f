# Notes

## Open questions
- The spec doesn't say whether plants die. If none did, gardeners who left would hold the lit ledges for ever. So a plant that has caught no light for a whole garden year withers. That is the one way to lose a plant without its owner's say.
- "Requires the owner's permission" is read as: the owner may prune, and so may each gardener whom the owner has allowed to prune that plant, until the owner takes it back. Only the owner may uproot.
- The spec doesn't say what a stake does. Here a staked plant grows toward and around the top of its stake, in place of its best light, until it's unstaked. A stake also gives a vine something to climb.
- Should `shade` name every neighbor in a ray's way? It names only the highest, whose leaf absorbs the ray. So pruning all that it names may just uncover a second neighbor.
- Should one person's share be limited? Accounts are free, so 49 of them from one address can plant every ledge, and ten addresses can use up the 100,000 names in about four days. Nothing removes a gardener. The alternative is invitations, or a keeper who can remove one.
- Should connections, and lines that do nothing, be limited? One gardener or stranger may hold any number of connections. Blank lines, mistyped or refused ones and a stranger's `help` are read as fast as they come, and can keep a core busy, though the others still get their turns. The alternative is to close such connections.
- Will the server be behind a tunnel? If so, everyone has the tunnel's address, so one client can use up everyone's sign-ups, commands and connections, or keep a gardener out by guessing at their password. The tunnel then has to limit each client.
- Should a weak password use up one of an address's 100 tries at signing up? It does, because the try is counted before the call that both checks and hashes the password. Counting afterward would leave the hashing unlimited.
- Should the notice of a pruning be safe from other notices? Anyone can push it out of a gardener's news by sending `allow` for them 30 times. The alternative is to keep notices of permission apart.
- Has anyone joined with a password that wasn't UTF-8? `join` refuses one, but `login` still takes those that were saved, and any other bytes that aren't UTF-8 match in their places. Refusing them would lock those gardeners out, since a password can't be changed.

## Rules that always hold
1. Each unit of sunlight is absorbed at most once, by the first leaf or rock it meets.
2. My plant grows only with energy it has stored.
3. Pruning removes exactly the branch that I chose, and what grows from it.
4. Nobody prunes my plant without my permission.
5. Nothing grows into rock, or into a place where something already grows.
6. The almanac tells the truth, about where the beam will go and about whose leaves take my light.
7. What the garden has told me is done stays done, even if the server crashes.

## Other rules
- A ray meets one cell on each level, and a leaf fills its cell. Stakes cast no shade and take no room.
- Each hour the light is absorbed first, and then the plants grow. The older plant gets a cell that two want.
- A seed holds the energy for 3 shoots, and a plant stores enough for 12. Light beyond that is wasted, but still counts as caught.
- Each night halves a leaf's recent light, rounding down. Of equally lit leaves, the newest leads. With no recent light and no stake, a plant doesn't grow.
- Nothing grows above level 14, so nobody can cap the opening.
- A vine needs support only as it grows, and stays when its tree or stake goes.
- Pruning gives no energy back, and the plant may grow into the same place again. Shoot 1 can't be pruned, since that would be uprooting.
- A plant's or a shoot's number is never used again, so a late command can't hit a newer one.
- A plant withers on its 29th night since it last caught light, or since it was sown.
- Forecasts suppose that today's leaves stay as they are. `shade` leaves out the light that a gardener's own leaves take from each other.
- A season's map has one mark for each spot: its light in tens, rounded up, or + for over 90 units.
- Time stands still while the server is stopped, or can't save.
- A gardener may have 6 plants, and allow 20 others to prune each. The garden takes 100,000 gardeners, and 100 tries at signing up an hour from one address.
- A name is 2 to 16 letters, digits or hyphens, starts with a letter and ignores case. A password is one word of 8 characters or more, in UTF-8, that fits on a `login` line. It can't be changed or recovered.
- The last 30 public lines are kept as news, and the last 30 notices for each gardener.
- After a burst, a gardener may send 10 commands a second and 20 of `say`, `allow` and `revoke` a minute, and an address may send 100 commands a second.
- The connection closes after a wrong password, a line of over 400 bytes, or before sign-in any line that isn't `join`, `login`, `help` or blank. It also closes after 5 silent minutes before sign-in, or 4 silent hours after.
