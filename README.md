# The Sinkhole Garden
A shared garden at the bottom of a deep shaft, played a line at a time over TCP. One small opening lets in a beam of sun, which crosses the floor each day and swings north and south with the seasons. You plant ferns, vines and trees, prune and stake them, and talk to the neighbors whose leaves take your light.

    stet build
    tmp/main --listen 127.0.0.1:7000
    nc 127.0.0.1 7000

The garden is saved in `data`, or the folder that `--data` names. Its hour lasts 10 seconds, or what `--hour` says. A day has 9 hours and a season 7 days, so a year takes 42 minutes. Passwords cross the network unencrypted, so put a tunnel in front of a public server.

## Playing
In a new garden, try these, and then look again in a few minutes:

    join ann moss-and-stone
    almanac
    plant fern j7
    plant tree h9
    side

| Command | What it does |
|-|-|
| `join NAME PASSWORD`, `login NAME PASSWORD` | Signs you in |
| `map [LEVEL]`, `side [ROW]` | Draws the garden from above or from the side, or one slice of it |
| `almanac` | Says where the beam will land in each hour of the week |
| `almanac summer`, `almanac h8`, `almanac h8:3` | Maps a season's light, or gives one place's light on each day of the year |
| `shade [DAYS]` | Says whose shoots will take light from your plants, and how much |
| `plant fern\|vine\|tree SPOT`, `uproot PLANT` | Sows a seed, or pulls up a plant of yours |
| `plants [NAME]`, `show PLANT` | Lists a gardener's plants, or one plant's numbered shoots |
| `prune PLANT SHOOT` | Cuts off that shoot and all that grows from it |
| `allow NAME PLANT`, `revoke NAME PLANT` | Gives or takes back permission to prune |
| `stake PLANT SPOT:LEVEL`, `unstake PLANT` | Trains a plant to a place, or lets it follow the light |
| `gardeners`, `say WORDS`, `news` | Ranks the gardeners, talks to them, and shows what you missed |
| `help`, `help plants`, `quit` | |

A plant is made of shoots, each with one leaf. Each hour 84 rays come through the opening, and a leaf earns one energy for each that lands on it. A plant that can afford to then grows one shoot, just up the beam from the leaf that has lately caught the most. Ferns are cheap and low, vines creep along rock and up trees and stakes, and trees are dear but spread a crown over everything. A full-grown plant stops, so prune its dark shoots to let it follow the season.

A reply ends with an empty line, and a refusal begins with `Sorry, `. News can arrive between replies, in lines that begin with `* `.

## What's proved
- **Light.** A ray ends at the first leaf or rock on its path. In an hour's shining, each plant gathers one unit for each ray that ends on it, and stores no more than that, and no unit is counted twice.
- **Growth.** Each new shoot takes its full cost from the plant's store, which is never negative. Over its life, no plant spends more than its seed and the light that it has caught. Growing never puts a shoot in rock, or in a cell that's taken.
- **Pruning.** It removes exactly the chosen shoot and what grows from it, and changes nothing else in the plant. It succeeds just when the shoot exists and isn't the base, and the gardener is the owner or on the plant's list of pruners. Only the owner changes that list.
- **Other people's plants.** No command changes or removes a plant that isn't the gardener's, except `prune` on one that they're allowed to prune.
- **Shade.** A ray counts as lost just when another's leaf absorbs it and it would otherwise have reached yours, and it's blamed on that leaf. Picking out your leaves and adding up the report are only tested.

The store also checks every change, and saves nothing that leaves a shoot in rock or two plants in one cell.

The rest is only tested. That includes the shape of the rock and of a ray's path, which the proofs take as given, and that each command and each hour calls the right functions and saves their results. It also includes which way a plant grows, the forecasts, the pictures, signing in, and that confirmed changes survive a crash.
