# Notes

## Open questions
- The spec doesn't say whether plants die. If none did, gardeners who left would hold the lit ledges for ever. So a plant that has caught no light for a whole garden year withers. That is the one way to lose a plant without its owner's say.
- "Requires the owner's permission" is read as: the owner may prune, and so may each gardener whom the owner has allowed to prune that plant, until the owner takes it back. Only the owner may uproot.
- The spec doesn't say what a stake does. Here a staked plant grows toward and around the top of its stake, in place of its best light, until it's unstaked. A stake also gives a vine something to climb.

## Rules that always hold
1. Each unit of sunlight is absorbed at most once, by the first leaf or rock it meets.
2. My plant grows only with energy it has stored.
3. Pruning removes exactly the branch that I chose, and what grows from it.
4. Nobody prunes my plant without my permission.
5. Nothing grows into rock, or into a place where something already grows.
6. The almanac tells the truth, about where the beam will go and about whose leaves take my light.
7. What the garden has told me is done stays done, even if the server crashes.
