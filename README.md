# The Sinkhole Garden
This is the server for a game in which several people share a garden at the bottom of a deep shaft. One small opening lets in a beam of sun, which crosses the floor each day and swings north and south with the seasons. You plant ferns, vines and trees, prune and stake them, pick their fruit, and talk to the neighbors whose leaves take your light. You play a line at a time, with any plain TCP client.

Among other rules, it's [proved](#whats-proved) that each ray feeds only the first leaf that it meets, that a plant pays for all that it grows, and that `prune` cuts just the chosen branch, with its owner's permission. Reading your lines, wording the replies, drawing the pictures and surviving a crash are [only tested](#whats-only-tested).

## A first game
Build the server and start it. It holds that terminal until you stop it with Ctrl-C.

    stet build
    tmp/main --listen 127.0.0.1:7000

Then connect from a second terminal:

    nc 127.0.0.1 7000

After the greeting, type each line that's marked with `>`, without the mark:

    > join ann moss-and-stone
    Welcome, ann. Type help for the commands, or news for what you missed.

    > plant fern j7
    You plant fern 1 at j7:0.

    > plant tree h7
    You plant tree 2 at h7:0.

The spot `j7` is in column j and row 7, and `j7:0` is level 0 there. An hour in the garden lasts 10 seconds, so wait two minutes and look at the map. These two were planted in the garden's first hour, and your picture will differ if you took longer.

    > map
    It's 11:00 on spring 2, year 1.
        a b c d e f g h i j k l m n o p q r s
     1              6 6 6 6 6 7 7
     2          6 6 6 6 6 6 6 7 7 7 7
     3        5 5 6 6 6 6 6 4 4 7 7 7 7
     4      5 5 5 5 4 4 4 4 4 4 4 7 7 8 8
     5    5 5 5 5 4 4 4 2 2 2 2 4 4 8 8 8 8
     6    5 5 5 3 3 2*2*2*F*. 2 2 2 4 8 8 8
     7  5 5 5 3 3 3*2*T*T*F*F*. . 2 2 4 8 8 8
     8  5 5 3 3 3 2*.*T*F*F*F*. . . 2 2 4 8 8
     9  4 4 3 3 2 .*.*.*.*.*. . . . . 2 4 4 4
    10  4 3 3 2 2 . .*.*.*1*1 . . . . . 2 4 4
    11  3 3 2 2 . . . . . 1 1 . . . . . 2 2 2
    12  3 3 2 2 . . . . . . . . . . . . 2 2 2
    13  3 2 2 1 . . . . . . . . . . . 1 1 2 2
    14    2 2 1 1 . . . . . . . . . 1 1 1 3
    15    2 2 2 1 1 . . . . . . . 1 1 3 3 3
    16      2 2 2 1 1 1 . . . 1 1 1 3 3 3
    17        2 2 1 1 1 1 . 1 1 3 3 3 3
    18          2 2 2 1 1 1 1 3 3 3 3
    19              1 1 1 1 3 3 3
    North is up. Digits are ledges, by level, and . is the floor.
    f, v and t are ferns, vines and trees, with yours in capitals. * is in the sun.

    > quit
    Goodbye.

Next time, begin with `login ann moss-and-stone`. The beam moves south all spring, so ask `almanac` where it will be before you plant again.

## Playing
| Command | What it does |
|-|-|
| `join NAME PASSWORD`, `login NAME PASSWORD` | Signs you in |
| `map [LEVEL]`, `side [ROW]` | Draws the garden from above or from the side, or one slice of it |
| `almanac` | Says where the beam will land in each hour of the week |
| `almanac summer`, `almanac h8`, `almanac h8:3` | Maps a season's light, or gives one place's light on each day of the year |
| `shade [DAYS]` | Says whose shoots will take light from your plants, and how much |
| `plant fern\|vine\|tree SPOT`, `uproot PLANT` | Sows a seed, or pulls up a plant of yours |
| `plants [NAME]`, `show PLANT` | Lists a gardener's plants, or one plant's numbered shoots |
| `prune PLANT SHOOT` | Cuts off that shoot and all that grows from it |
| `allow NAME PLANT`, `revoke NAME PLANT` | Gives or takes back permission to prune |
| `give NAME PLANT` | Gives a plant of yours to another gardener |
| `gifts off`, `gifts on` | Refuses plants from other gardeners, or accepts them again |
| `stake PLANT SPOT:LEVEL`, `unstake PLANT` | Trains a plant to a place, or lets it follow the light |
| `harvest [PLANT]` | Picks the fruit of all your plants, or of one |
| `gardeners`, `say WORDS`, `news` | Ranks the gardeners by this year's fruit, talks to them, and shows what you missed |
| `help`, `help plants`, `quit` | |

A reply ends with an empty line, and a refusal begins with `Sorry, `.

### Plants and light
A day has 9 hours and a season 7 days, so a year usually takes 42 minutes.

A plant is made of shoots, each with one leaf. Each hour 84 rays come through the opening, and a leaf earns one energy for each that lands on it. A plant that can afford to then grows one shoot, just up the beam from the leaf that has lately caught the most. Ferns are cheap and low, vines creep along rock and up trees and stakes, and trees are dear but spread a crown over everything. You may have six plants. A full-grown plant adds no more shoots, so prune its dark ones to let it follow the season.

A plant withers on its 29th night since it last caught light, or since it was sown. A fern dies of old age after two years, a vine after three and a tree after four, and `plants` says how many nights each has left.

`shade` names only the leaf that absorbs a ray. Another may lie beneath it, so pruning all that it names may just uncover a second neighbor. It allows for the plants that will die of old age, and `almanac` doesn't.

### Fruit and gifts
A full-grown plant spends each full store of energy on a fruit, until every shoot has one. Fruit counts for the year in which you pick it, however long it has hung, and each year in which anyone picked ends by naming the best harvest. What you haven't picked is lost with its shoot.

A plant that you give away goes on growing as it was, and becomes one of the other gardener's six. Harvest it first, since it can't be given with fruit on it. A gift ends every permission to prune it, until its new owner allows someone. After `gifts off` nobody can give you a plant, though you keep those that you have and may still give.

### News and pace
News can arrive between replies, in lines that begin with `* `. Only the last 30 lines of each kind of news are kept, so a connection that falls further behind skips some, as it may when a crowd speaks at once. It's then sent `* You missed some news.` before those that are left. Best harvests are a kind of their own, so `news` keeps the last 30 of them however much is said.

The server closes a connection that sends more than 20 lines before signing in, or that goes on sending faster than the pace in [NOTES.md](NOTES.md), which has the game's finer rules. Lines that pile up while the server is slow may be refused for pace, even if you kept to it, but they won't close your connection.

## Keeping a server
The garden is saved in `data`, or in the folder that `--data` names. Its hour lasts 10 seconds, or what `--hour` says, which has to be at least `10ms`. The server exits with 2 for a bad option, and with 3 if another server is using the folder.

Passwords cross the network unencrypted, so put a tunnel in front of a public server. Have the tunnel limit each client, since the server then sees them all as one address. They share that address's limits on sign-ups, lines, connections and wrong passwords.

A garden that an older server saved still opens. Back it up first, since the older server may not open it afterward.

Early builds took passwords that weren't UTF-8. If a `login` password has any U+FFFD or bytes that aren't UTF-8, it needs 8 other characters, or it's refused and the connection closes. A gardener whose old password has fewer is locked out. In one that has enough, any bytes that aren't UTF-8 match in the same places.

## What's proved
`stet prove` proves all that's in this section, for every input. The proofs take as given the shape of the rock, the rays and their paths, the table of species, and that the store and the password check work as their authors say. They're about calls that return, so they don't rule out a panic.

### Of every change to the garden
These hold of every change that the server can save, in a garden that began empty.
- **Light.** In an hour, each plant gathers one unit for each ray that meets one of its leaves before any other leaf or rock, and stores as much of that as it has room for. Together the plants gather no more than has shone. Between hours they gather none.
- **Growth.** In an hour a plant keeps all its shoots, and adds at most one, whose full cost comes out of its store. That shoot touches its parent, and is within the plant's spread, rise and droop.
- **Energy.** Between hours no plant gains a shoot or any energy, and a new plant is only a seedling. Over its life, a plant's shoots and fruit together never cost more than its seed and the light that it has caught.
- **Room.** No shoot is ever in rock, or in the same cell as another.
- **Fruit.** In an hour a plant keeps all its fruit. It adds one, for a whole store, just when it has its most shoots, a full store and a shoot without one. Between hours no plant gains any.
- **Counting fruit.** A gardener's counts go up only by the amount of fruit that the same change takes from that gardener's own plants, which keep all their shoots. Nothing else changes a count, except that the year's goes back to 0 as the year ends.
- **Withering and old age.** Each night, and nothing else, makes a plant a night older. An hour removes a plant just when it has had 29 nights without light, or has reached its 56th night as a fern, its 84th as a vine or its 112th as a tree. It changes no plant's owner, stake or pruners.
- **Six plants.** Nobody ever has more than six.
- **Changing hands.** A plant that changes owner goes to a gardener who accepts gifts, has no fruit on it, and loses all its pruners. Nothing else in it changes.
- **Notices.** The saved notices about a gardener's plants stay just as they are, unless one of those plants loses a shoot or goes. So no permission, speech or pruning of someone else's plant can push one out, though the death of a plant that they were given can.
- **Best harvests.** Those in the news stay just as they are, until a year ends in which someone has picked. So no speech or change of season can push one out, unless an older server saved it among the other public lines.
- **Names and numbers.** A gardener's name is never taken over, and a plant's number is never used again.

### Of each command
These hold of the code that carries out a command. The limits on pace, or a disk that fails, can still refuse one that this code would accept.
- **Pruning.** It removes exactly the chosen shoot, what grows from it and the fruit on those, and changes nothing else in the plant. It's accepted just when the shoot exists and isn't the base, and the gardener is the owner or on the plant's list of pruners.
- **Harvesting.** It takes all the fruit from the chosen plant, or from all the gardener's, changes nothing else in them, and adds just that much to both of the gardener's counts. It's accepted just when that's some fruit, on a plant of their own. No other command changes a count.
- **Giving.** It makes the chosen plant the other gardener's, ends every permission to prune it, and changes nothing else in it. It's accepted just when the plant is the giver's and has no fruit, and the other is a different gardener who accepts gifts and has fewer than six plants.
- **Refusing gifts.** `gifts` sets the gardener's own choice and nobody else's, and no other command changes one.
- **The other commands.** `stake`, `unstake`, `allow`, `revoke` and `uproot` work only for the plant's owner, and do only what they say. `plant` adds one seedling. Each is accepted just when its rules allow it, as `plant` is on a free ledge for a gardener with fewer than six plants.
- **Other plants.** A command touches no plant but those that it's about, even among the gardener's own, and one that's refused touches none.
- **Who's asking.** A command runs only under the name that `join` or `login` accepted on that connection. `join` saves the hash of the password that it was given, and `login` lets nobody in without a password check. A password with any U+FFFD gets in only if it has 8 other characters.
- **Passwords.** No reply or refusal, to a command or to a question such as `show`, depends on anyone's password hash.

Nothing but a command calls the code that sows, prunes, stakes, picks, uproots, gives, turns gifts on or off or changes a permission. The need for the owner's permission is proved only of commands, though. No proof would stop new code elsewhere in the server from removing a plant or giving one away.

### Of one function each
These say what one function does, and not how the server uses it.
- **Where a plant grows.** The plants take turns, oldest first. Each that has the energy, the room and an aim takes the open cell nearest to that aim. For a vine, an open cell has to touch rock, a tree or its own stake.
- **What it aims for.** Its aim is its stake, or else is worked out from the leaf with the most recent light. With neither, it has none.
- **Recent light.** A leaf's goes up by one for each ray that lands on it, and a night halves it.
- **Where a fruit sets.** It's on the shoot with the most recent light among those that have none, the newest of equals.
- **The best harvest.** It's the largest of the year's counts, with just the gardeners who have it.
- **Signing up.** A gardener is added just when the name is free and there are fewer than 100,000.
- **Floods.** No line after a connection's 20th is tried as a `join` or `login`, and at most 21 are read before sign-in. After it, every line that isn't read as `quit` is put to the gardener's limit on pace.
- **The almanac's figures.** A place's light is the number of rays that get to it with no leaf or rock in the way.
- **Shade.** A ray counts as lost just when another's leaf absorbs it, and it would have reached yours if nobody else's plants were there. It's blamed on the leaf that absorbs it. The report blames only others' plants, only for shading yours, and lists the largest loss first.

## What's checked as it runs
The store also checks every change, and saves nothing that removes a gardener, changes a password, gathers more light than has shone, or leaves a shoot in rock or two plants in one cell.

## What's only tested
`stet test --scripts` tries these on examples and on generated games, and no proof covers them.
- **Commands.** The server reads your line correctly, passes it to the proved code, saves the result and gives a true reply. It also makes the right use of each function that's proved by itself.
- **Growth.** The point that a plant aims for is up the beam from its best leaf.
- **Gifts.** A plant that's given grows into the same places as it would have. A gift's refusals and its notice are right.
- **Notices.** Each is sent, the right one is pushed out, and `news` shows them.
- **Best harvests.** Each is announced with its names in order, the last 30 are kept, and `news` shows them. The ranking in `gardeners` is right.
- **Passwords.** Bytes that aren't UTF-8 are read as U+FFFD. The check compares what you typed with that gardener's own hash.
- **Floods.** A line that's over the pace is refused, an address is held to its limit, and a flood's connection is closed.
- **The almanac.** It picks the right leaves and hours, prints its figures correctly, and gives a true forecast of the week's beam.
- **Shade.** The report finds every loss, adds them up correctly, and drops a plant on the night of its death.

### How it's tested
- In sample gardens, every figure in an `almanac` or `shade` reply is compared with a slow, plain model of the light, and each new shoot with a plain list of the cells that were open to it.
- In generated games, the counts, the best harvests and the replies about picked and fallen fruit are compared with a ledger that follows each fruit.
- In generated games, a garden where plants are given is compared with one where they're kept. Each plant has to grow, bear and die alike in both.
- The built server opens gardens that were saved before there was fruit and before there was a `gifts` command, and its replies are compared with the old servers'.
- Each kind of command, a sign-up and an hour are run through simulated crashes, power failures and disk faults. What was confirmed has to stay done.
- With generated passwords, whoever is welcomed can log in again, and a password that differs by a byte lets nobody in. One from an early build logs in just when 8 of its characters can be checked.
- In generated games, each gardener's `news` is compared with a diary of all that happened. In those, and in generated rushes of speech and notices, a listener is warned just when a line for them was skipped.
- With generated mixes of lines, a flood is cut off at just the right line, and a gardener who keeps to the pace is never refused for it while the server keeps up. With generated pauses and slow disks, such a gardener is never cut off. The built server is flooded too, by clients that ignore its goodbye.
- The rest has example tests: reading a line, the wording of replies, the pictures and the limits on pace.
