# Reviews

## 2027-01-09, at 35c76af

**What I tried.** In the released page, in Chromium: odd names and notes, stories of 200 things,
replacing a story and getting it back, damaged files, full storage, two tabs, and 17 runs of random
clicks. The rules' tests also pass as JavaScript. I compared routes and problems with the tests'
model in 30,000 and 40,000 new worlds, whose keys and lamps are piled on one another, and searched
the routes of 220,000 worlds for steps to spare. I found no lost work that README.md doesn't warn
of, no panic, no missing route and no proved rule that fails. Both bugs below are small.

### Bugs

**1. A route has a step to spare.**

- *Input:* The player is in a lit "hall". Add a "brass key", a glowing "lamp" and an "iron key", in
  that order. The lamp is in the hall, the iron key is under it, and the brass key is on the iron
  key. A "gate", locked with the brass key, leads to a dark "cellar". There a fixed "chest", locked
  with the iron key, holds a "coin". Pick the coin.
- *Right:* A route from which no step can be left out, as README.md says and the last ticket lists
  under "Must hold".
- *Seen:* "Lift the lamp", "Take the lamp", "Take the iron key", "Unlock the gate with the brass
  key", "Open the gate", "Go through the gate to the cellar", "Unlock the chest with the iron key",
  "Open the chest". The first is spare: I played the other seven by their buttons, and could touch
  the coin.
- It's rare, at 9 of 2.4 million generated routes. One is the route to thing 6 in
  `with_keys_stowed(random_puzzle(9970), 9970)`, which the test of spare steps could draw.

**2. A key is called locked behind itself when it isn't.**

- *Input:* In a lit "hall", a "vault" is locked with the "key". In the vault are the key, a glowing
  "lamp" and a "cage". The player is in the cage, which is locked, and whose key is the vault itself.
- *Right:* Just "The player can’t pick up the vault to unlock the cage." The player is already in
  the vault, so its lock isn't in the way, and README.md says that "no other key is blamed". With
  the cage only closed, the route to the key is "Open the cage", and there's no problem at all.
- *Seen:* That problem, and also "A key is locked behind itself: Getting the key means unlocking the
  vault and the cage, and the vault takes that very key."
- A writer would hardly do this on purpose. It turned up in 2 of the 40,000 worlds, and in both the
  player was inside a key.

### For the owner to decide

These follow README.md, or fall in a gap that it names, but could hurt a writer.

- **Notes give hidden things away, with no notice.** Each of these was printed while the thing was
  in a closed crate. The first five are by the rule for a name's noun, and not the listed limits.

  | Hidden thing | Printed |
  |-|-|
  | key behind the clock | The key is here. |
  | ruby hidden in the box | The ruby is here. |
  | man in black | A man is here. |
  | pair of gloves | Some gloves are here. |
  | rusty key to the cellar, with an iron key in view | The key to the cellar is in the box. |
  | knife | Two knives are in the box. |
  | ruby, with a "box with the ruby" in view | You can see a closed crate and a box with the ruby. |

- **Plurals that end in "as", "is" or "us" are taken as singular:** "On the tray is a bananas", "a
  pyjamas", "a skis", "a menus". Typing the article doesn't mend the verb: "On the tray is some peas".
- **Some stories freeze the page for far longer than README.md's table says.** Its slowest story
  took 2 to 4 seconds here. These are extreme, but within the limits.
  - 120 glowing candles in the first of 16 lit rooms in a row, with two locked doors between each
    room and the next, and all 30 keys in the last: 20 to 25 seconds to open. With 20 rooms and 100
    candles, each on the one before, it's 45 to 60. That's paid again at each reload.
  - After the 2,340 moves of `zigzag(66)`, marking "door 1" as Locked takes them back in 50 to 60
    seconds. After the 522 of `zigzag(30)`, it takes 1.5.
- **An edit also takes back later moves that would still work.** Play "Take the cup" and "Open the
  box", and delete the cup: both go. The page says so, and Undo restores them.
- **A story that can't be read is out of the writer's reach.** It's kept as "story.unread", but the
  page offers no download of it, and the warning goes at the first edit.
