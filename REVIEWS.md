# Reviews

## 2027-01-09, at 35c76af

**What I tried.** In the released page, in Chromium: odd names and notes, stories of 200 things,
replacing a story and getting it back, damaged files, full storage, two tabs, and 17 runs of random
clicks. The rules' tests also pass as JavaScript. I compared routes and problems with the tests'
model in 30,000 and 40,000 new worlds, whose keys and lamps are piled on one another, and searched
the routes of 220,000 worlds for steps to spare. I found no lost work that README.md doesn't warn
of, no panic, no missing route and no proved rule that fails. Both bugs below are small.

### Bugs

**1. A route has a step to spare.**

- *Input:* The player is in a lit "hall". Add a "brass key", a glowing "lamp" and an "iron key", in
  that order. The lamp is in the hall, the iron key is under it, and the brass key is on the iron
  key. A "gate", locked with the brass key, leads to a dark "cellar". There a fixed "chest", locked
  with the iron key, holds a "coin". Pick the coin.
- *Right:* A route from which no step can be left out, as README.md says and the last ticket lists
  under "Must hold".
- *Seen:* "Lift the lamp", "Take the lamp", "Take the iron key", "Unlock the gate with the brass
  key", "Open the gate", "Go through the gate to the cellar", "Unlock the chest with the iron key",
  "Open the chest". The first is spare: I played the other seven by their buttons, and could touch
  the coin.
- It's rare, at 9 of 2.4 million generated routes. One is the route to thing 6 in
  `with_keys_stowed(random_puzzle(9970), 9970)`, which the test of spare steps could draw.

**2. A key is called locked behind itself when it isn't.**

- *Input:* In a lit "hall", a "vault" is locked with the "key". In the vault are the key, a glowing
  "lamp" and a "cage". The player is in the cage, which is locked, and whose key is the vault itself.
- *Right:* Just "The player can’t pick up the vault to unlock the cage." The player is already in
  the vault, so its lock isn't in the way, and README.md says that "no other key is blamed". With
  the cage only closed, the route to the key is "Open the cage", and there's no problem at all.
- *Seen:* That problem, and also "A key is locked behind itself: Getting the key means unlocking the
  vault and the cage, and the vault takes that very key."
- A writer would hardly do this on purpose. It turned up in 2 of the 40,000 worlds, and in both the
  player was inside a key.

### For the owner to decide

These follow README.md, or fall in a gap that it names, but could hurt a writer.

- **Notes give hidden things away, with no notice.** Each of these was printed while the thing was
  in a closed crate. The first five are by the rule for a name's noun, and not the listed limits.

  | Hidden thing | Printed |
  |-|-|
  | key behind the clock | The key is here. |
  | ruby hidden in the box | The ruby is here. |
  | man in black | A man is here. |
  | pair of gloves | Some gloves are here. |
  | rusty key to the cellar, with an iron key in view | The key to the cellar is in the box. |
  | knife | Two knives are in the box. |
  | ruby, with a "box with the ruby" in view | You can see a closed crate and a box with the ruby. |

- **Plurals that end in "as", "is" or "us" are taken as singular:** "On the tray is a bananas", "a
  pyjamas", "a skis", "a menus". Typing the article doesn't mend the verb: "On the tray is some peas".
- **Some stories freeze the page for far longer than README.md's table says.** Its slowest story
  took 2 to 4 seconds here. These are extreme, but within the limits.
  - 120 glowing candles in the first of 16 lit rooms in a row, with two locked doors between each
    room and the next, and all 30 keys in the last: 20 to 25 seconds to open. With 20 rooms and 100
    candles, each on the one before, it's 45 to 60. That's paid again at each reload.
  - After the 2,340 moves of `zigzag(66)`, marking "door 1" as Locked takes them back in 50 to 60
    seconds. After the 522 of `zigzag(30)`, it takes 1.5.
- **An edit also takes back later moves that would still work.** Play "Take the cup" and "Open the
  box", and delete the cup: both go. The page says so, and Undo restores them.
- **A story that can't be read is out of the writer's reach.** It's kept as "story.unread", but the
  page offers no download of it, and the warning goes at the first edit.

## 2027-01-09, at 932ceb8

**What I tried.** The last review went deep into the rules, so this one looked at the screen and
the writer's hands. In the released page, in headless Chromium: drags by mouse and by finger, double
clicks, Ctrl+Z in fields, typing by IME, windows from 360 to 1,920 pixels wide, long names and notes,
deep piles, downloads, opening a file twice, and a tab that was frozen or come back to after another
had changed the story. I compared the page with a new model of my own in 1,661 small worlds, with
5,635 moves: its buttons, lists, lit rooms, reasons, dead ends, routes, and where the description
says that things are. They all agreed. Each of some 1,100 random edits after play showed or was
refused, counted the moves that it took back, and could be undone and redone. I found no lost work,
no panic and no proved rule that fails. All four bugs below are small.

### Bugs

**1. A long move runs off the screen, so that different moves look alike.**

- *Input:* The player holds a "bottle of elderflower wine". The hall has a "small mahogany table"
  and a "small mahogany chair", which both take things on. Pick the bottle.
- *Right:* Buttons that can be read and told apart. The ticket for puts asks that they "stay easy to
  choose from, on a phone too".
- *Seen:* Two buttons that both read "Put the bottle of elderflower wine on the small maho", in a
  window 1,440 pixels wide. They run 74 pixels past its edge, as they do at 1,920, and 36 at 390.
  The panel has to be scrolled sideways to tell which is which. A long "Unlock" is cut off too.

**2. The description says "The way out are".**

- *Input:* The player is in a lit "hall", whose one door is called "stairs" and has no lid.
- *Right:* "The way out is some stairs.", or any wording whose subject and verb agree. Stairs, gates
  and double doors are common ways out, and the description is what a writer takes away.
- *Seen:* "The way out are some stairs." With closed "double doors", it's "The way out are some
  closed double doors."

**3. The outline shows no names for things that are deep in a pile.**

- *Input:* Put a closed "doll 1" in the hall, "doll 2" in that, and so on to "doll 25".
- *Right:* Each name can be read in the outline. README.md says that "the cutaway draws piles up to
  20 deep, and the outline shows the rest", and the cutaway says "More in the outline".
- *Seen:* At 1,280 or 1,440 pixels wide, doll 9 is "d…", and from doll 11 on there's no name at all.
  At 1,920, that's from doll 16. Scrolling sideways shows only icons. So the dolls past 20 are named
  in neither place, though a blank row can still be picked.

**4. A story with a very long title doesn't download.**

- *Input:* Make the title 240 letters, or "物語" 40 times over, and press **Download**.
- *Right:* A file, under a shorter name if need be. A title has no limit, and README.md's one
  safeguard is to "download a copy of any story that you care about".
- *Seen:* No file, and no word from the page. 230 letters, or 76 of those characters, do download.
  This was on Linux, and a browser with a window may report the failure itself.

### For the owner to decide

- **The outline guesses "on" for something that takes things in.** Drag an "apple" onto an empty
  "bowl" whose only mark is **Takes things in**, and it's "On the bowl is an apple." In the first
  example, drop the letter next to the silver key, which is beneath the rug, and it goes on top.
- **A rug stays lifted after Make this the start, with nothing to show it.** In the first example,
  lift the rug, take the key, and make that the start. The rug has no mark that says it's lifted.
  Drag the letter under it, and it isn't hidden: "Under the rug is a letter."
- **A double click on a move can play two.** On "Open the oak door", it also goes through to the
  gallery. On "Open the box", for a fixed box, it opens and closes it, so nothing seems to happen.
- **Moves played in an example are replaced without asking.** Play its route, and choose another
  story. Undo brings them back, until a reload.
- **A note can leave broken prose.** One with no full stop runs on: "It is red On the rug is a pin."
  With a ruby hidden, "The ruby you seek", a line break and "is under it." prints "is under it."
- **A phone on its side has little room to read.** At 740 by 360, the description gets 67 pixels.
