# Parts Drawer Search

This page finds the resistor or capacitor that you need among the parts that you own. If the exact
value is missing, it looks for two or three parts that make it, in a row or side by side. It draws
each arrangement with its worst-case range and the drawers to open. It can also plan a whole repair,
so that an early choice doesn't use up what a later one needs.

It's written in Stet, and runs in the browser with no server. Stet's pages are experimental, and this
one has only been tried in Chromium.

## Make a search

Run this in the project's folder, and open http://127.0.0.1:8080.

    stet run --watch

The page starts with 48 sample drawers, which have run out of 4.7 kΩ resistors. To find a stand-in:

1. Type `4k7` under **Value or marking**. The page says that it read 4.7 kΩ.
2. Give `2` as the **Allowed error** and `5` as the **Voltage across it**, and leave the space blank.
3. Read the first card, **6.8 kΩ ∥ 15 kΩ**. That's a 6.8 kΩ from drawer **C5**, side by side with a
   15 kΩ from drawer **D1**. At worst, they come to **4.6321 kΩ to 4.7257 kΩ**.
4. Press **Take them**, and they come off your stock. **Undo** puts them back.

For a whole board, press **Add to repair list** after each search, and give the line a name and a
number of places. The list shares out your parts, and says which drawers to open and what to buy.

## Bring in your own drawers

Under **Your drawers**, you can add drawers one at a time, or import a CSV file. Save this as
drawers.csv in UTF-8, press **Import**, choose the file, and press **Replace my drawers**.

    drawer,kind,value,tolerance,count,package,voltage
    A1,resistor,4k7,5%,20,axial 1/4 W,
    A2,resistor,10k,1%,50,0805,
    B1,capacitor,100n,10%,12,ceramic disc,50 V
    B2,capacitor,47 µF,20%,3,small can,16 V

A file needs the columns `drawer`, `value`, `count` and `package`, and may also have `power` and
`size`. The packages are those that the drawer form lists. Your drawers are kept in your browser
alone, so press **Export** for a backup. The repair list isn't in that file.

## The rules

### Writing a value

Different ways of writing the same value give the same results. You can write:

- a number with a prefix, a unit, both or neither: `4.7k`, `4.7 kΩ`, `4700 ohms`, `4700`, `0.1 µF`
- a letter in place of the point: `4k7`, `R47`, `u1`
- a printed code: `472`, `4701`, `01C`, `104K`, `2A104J`, `100nK63`
- three to six colors: `yellow violet red gold`

A value is a whole number of thousandths of an ohm or a picofarad, up to 1 TΩ or 1 F. If a text has
other meanings, the search offers them and an import lists them. The drawer form shows only the one
that it took.

- **A bare `470` is 470, but `472` is a code.** Digits that end in 0 are a plain value, though a chip
  marked 470 is 47 Ω. On a resistor, `104K` is 104 kΩ and `100G` is 100 GΩ, but `103G` is a code. A
  capacitor's plain number is in µF below 1, and otherwise in pF.
- **`22K` and `.047K` are resistors.** For capacitors, write `22p` and `.047uK`.
- **A small `m` is milli.** So `2 mΩ` is 0.002 Ω, with 2 MΩ as another meaning. A resistor of `0.5 mΩ`
  or `4m7` isn't in whole milliohms, so it's refused everywhere, the kind stays as chosen, and the
  search offers the megohms. For megohms, write `M` or `meg`, also to search the drawers' table. On a
  capacitor, `4m7` is 4700 µF.
- **A resistor's code may be plain ohms** if it's two digits and E, or if it ends in 0 and J. So `47E`
  is 3.01 MΩ or else 47 Ω, and `4700J` is 470 Ω or else 4.7 kΩ. `472J` has one meaning, and `470E` has
  none.
- **Two or more digits after a `u` or `µ` may not be part of the value,** unless there are no
  microfarads before it. So `10u16` is 10.16 µF or else 10 µF, while `10u6` has one meaning.
- **On a capacitor, `104K100` is 100 nF ±10%, 100 V.** That's a three-digit code, then J, K or M in
  either case, then two or more digits, with no voltage code in front. On a resistor it's 104.1 kΩ.
- **Five or six colors are read in the order typed.** If they make a different value backward, that's
  another meaning, and if they make one only backward, they're read so. Three or four are turned round
  only if gold or silver comes first.

### Commas

- **In a value and in milliwatts, a comma groups thousands if it can.** So `4,700` is 4700, while `4,7`
  is 4.7. That means that **`62,500 mW` is 62.5 W**. For a sixteenth of a watt, write `62.5 mW`.
- **In millimeters, watts and percents, a comma is always the decimal mark.** So `1,250 W` is 1.25 W.
- **A voltage whose comma is followed by exactly three digits is refused,** wherever it's written,
  since `6,300 V` may be 6.3 V or 6300 V.

### A marking's tolerance and voltage

- **They don't change a search,** so `104K` finds what `100 nF` does. The search only offers the
  tolerance as the allowed error, with both of its sides, so `104Z` offers +80/−20%.
- **They do count for a drawer,** and a field that contradicts them is refused. If the value
  contradicts itself, as `1E104K 50V` does, the lower voltage and the wider tolerance count.
- **Up to and including 10 pF, the letters B to G count in picofarads,** so `100D` is 10 pF ±0.5 pF.
  Makers differ at exactly 10 pF, and this is the wider meaning.
- **A letter that may be a tantalum's voltage isn't taken for a tolerance,** so you type that in. This
  applies after a digit code, to C and D from 100 nF up, and to G and J above 1 µF. `106C` is just
  10 µF, but `2A475J` has its voltage in front, and so is ±5%. The `FD` of `10 uFD` is only the unit.

### What passes

An arrangement passes if it meets these four rules. The first two have to hold wherever each part
falls in its tolerance.

1. **Its value is within the allowed error.** That may be `5` or `0.5`, or lopsided, as in `+80/-20` or
   `-20/+80`. Either side may be 0. Below stays under 100%, and above may reach 900%.
2. **No part exceeds its rating,** which is power and voltage for a resistor, and voltage for a
   capacitor. Every capacitor has to stand the whole voltage, even in a row, since they share it by
   their leakage, which no marking gives.
3. **It uses no more of a part than its drawer holds,** no more parts than you allowed, and only the
   kind that you asked for.
4. **Its parts' bodies fit the gap's length, width and height.** They stand as they're usually mounted,
   square to its sides, and never overlap or stack. Leave your own room for leads and solder. A side
   that can't be read is never taken as no limit.

### The shortlist

- **The order** is fewest parts, then smallest worst-case distance from the wanted value to a
  millionth, however lopsided the error, then smallest area. There are up to ten of each size. An
  arrangement is left out if it would still pass with parts taken away.
- **A card rounds its range outward and its loads upward,** and warns of each can's polarity. No number
  is parted from its unit at the end of a line.
- **Taking a card's parts** removes just those from the stock, or nothing if any is missing.
- **If nothing passes, the page says which limit is in the way.** Its advice raises the error's smaller
  side, and both once they're level. It raises no side past 50%, and never lowers one.
- **A long search is made in the background,** with its advice, whenever the request or the drawers
  change. Meanwhile the page says that it's searching and shows no cards, and you can keep typing. A
  browser that can't start a worker waits for the search.

### Your drawers

These hold both in the form and in a file.

- **A package's size, and a resistor's ratings, are typical figures** unless you give your own. A
  typical rating is shown like a typed one. A capacitor's voltage is never guessed.
- **A can below 0.1 µF is refused,** so write `47 µF` and not `47`. One that's already saved still
  opens and is searched, but has to be put right before it's saved or imported again.
- **A tolerance that's just a number below 1 is refused,** and so is a power that's just a number above
  10. Write `0.5%`, `100 mW` or `25 W`. But `±0.05` is ±0.05%, and `10` is 10 W on any package.

### Changing the drawers

- **Adding, changing or removing a drawer leaves the others alone.** An edit is refused if the drawer
  has changed since you opened it, as from another tab. If it has been removed, saving adds it again.
- **Emptying the sample keeps every drawer that you added or changed,** unless all that you did was to
  lower its count.
- **An import replaces all of the drawers, so it asks first.** It says how many go and how many come,
  and names any column that it didn't read, by its place if it's filled in but has no heading. It lists
  each row whose value has another meaning on its kind of part, with the line, what was written, the
  meaning taken and the others. Cancel or Escape changes nothing.
- **A file is refused, with no question,** if it has a bad row or more than 2,000,000 bytes. A row has
  to give its kind if its value and package suit both, as with a chip marked `104K100`.
- **Undo takes back this tab's own changes** to the drawers and the repair list, newest first, until a
  reload. If another tab has changed anything since one of them, Undo does nothing and says why. Once
  this tab has heard of that change, the button is grayed, but still says why if it's pressed.

### The repair list

- **The list holds 40 places,** taken ones included. A line keeps the value and kind that it was added
  with, and has at least one place, and no fewer than have been taken. It opens in the search with its
  value written out, so one added as `472` opens as `4.7 kΩ`.
- **It's saved with the drawers,** but an import, or emptying the sample, leaves it alone. It sets
  nothing aside, so the search still sees the whole stock.
- **The pencil on a line** changes its name, places, allowed error, voltage, most parts and space. The
  limits are read just as the search's are. It's all saved as one Undo step, or else nothing is, and
  the form stays open and says why. It's refused if the line has changed since you opened it. The line
  keeps its position, and the stock, the other lines and the search's fields stay as they were.
- **"Take all"** removes exactly the parts shown, once, as one Undo step. It takes nothing if the
  drawers or the untaken places have changed. Taken places stay on the list, and show what was taken
  and from where, whatever happens to the drawers. They count as filled, and are never planned again.
  Removing a line or clearing the list puts nothing back.
- **A taken place that breaks its line's new limits stays taken,** so it isn't under "To buy". Its card
  says which limits it breaks and which parts would be overloaded, and the top of the list warns of it.
  To plan other parts for it, give the line another place.

### The plan

- **It gives each place one arrangement that passes, or none,** and never uses more of a part than you
  own. It fills as many places as it can, then uses the fewest parts, and then gives the first place
  the earliest arrangement in the search's order, then the second, and so on. Being empty counts as
  last. The same drawers and list always give the same plan, and a change to one line may change
  another's parts.
- **An empty place** says that nothing passes if a search for it would find nothing now, and otherwise
  that other places use its parts.
- **A hard plan is worked out in the background.** Until it's done, only the taken places show, and
  there's no "Take all".
- **A plan is cut short** after 600 million steps for resistors, or as many for capacitors, so a slower
  device takes longer but gets the same plan. That tends to take dozens of places that would use up
  nearly all of the stock. The page then says that a better plan may exist, unless at most one place
  could be filled. The plan still fills as many places as taking each one's first card in turn would,
  and leaves none empty that the leftover parts could fill.

## Known limits

- A rating has no margin, so a 10 V part passes at 10 V. Temperature, aging, ripple and a ceramic's
  loss of capacitance under bias aren't modeled.
- Some texts are misread with no warning. A point never groups thousands, so `4.700` is 4.7 Ω,
  `2.200 uF` is 2.2 µF, and a count of `5.000` is 5. A disc's `103P` is read as 103 pF, not 10 nF.
- The kind of part switches only for a text that the chosen kind can't read. With Capacitor chosen,
  `220k` is 22 pF, while the capacitor markings `4R7` and `1K104J` become resistors.
- In a file, a lone `"` on two rows, such as a ditto mark, drops the later row and all those between.
  The only sign is the count in the import's question.
- "To buy" leaves out a line's space, so check that what you buy will fit.
- If a plan is cut short, allowing more error can fill fewer places.
- Undo doesn't say what it took back, and there's no Redo.
- Just after another tab's import that this tab hasn't heard of, Remove can remove a different drawer.
  Undo brings it back.
- If two tabs save within a few milliseconds, one change may be lost.
- If the browser's storage is full, the page warns that it couldn't save, but also says that the parts
  were taken. A reload puts them back.
- If the saved drawers are damaged, the page warns and shows the sample. Your next change ends the
  warning, and nothing on the page brings the old drawers back.
- Large stocks take time. On a desktop with 2,016 drawers, a key or a reload holds the page for up to
  0.4 s, and most shortlists come within a second. If nothing passes, or the voltage overloads nearly
  everything, it can take far longer. A plan's 600 million steps take about 2 s, and then it makes a
  search or two for each empty place. If nothing passes any of 40 lines, that takes about 3 s with 500
  drawers, and 35 s with 2,000.

## What is proved, and what is only tested

The proofs are about the rules, and not the screens or the storage. It's only tested that a form or a
button hands a rule the right thing, and that the answer is shown and saved. The proofs trust a
drawer's figures, the circuit laws in [physics.stet](site/src/rules/physics.stet) and the meanings in
[spellings.stet](site/src/notation/spellings.stet). Tests check those two files against examples.
Saved drawers are checked each time they're loaded. The proofs cover calls that return, however long
they take, and an overflow or a bad index panics.

**The search** ([judge.stet](site/src/rules/judge.stet))

- It's proved that everything on a shortlist passes, for the request and the drawers that it was made
  for, even where a resistor is hottest in the middle of its tolerance. The final check never turns
  down an arrangement that should pass. Rounding only widens a range's percentages, and only raises a
  load. An unreadable side of the gap is never taken as no limit.
- It's only tested that the search misses nothing, lists the best first and gives the right advice. On
  small cabinets it's compared with [a model](site/src/rules/model.tests) that tries every arrangement.
  Reading the limits, the range's ends in ohms or farads, which load is shown, and the drawings are
  only tested too. So is showing a shortlist only while its request and drawers stay the same.

**Reading a value** ([markings.stet](site/src/notation/markings.stet))

- Once the kind is chosen, it's proved that these are read exactly, and so make the same search:
  - plain ohms, and a number with R, k, M, G, p, n or µ after it or as its point, with or without its
    unit
  - digit codes below a billion ohms or picofarads. Three digits may be followed by F, G or J on a
    resistor, or by J, K, M or Z on a capacitor, where J, K or M may have two to five more digits. A
    code that ends in 0 is covered only on a capacitor and with its letter, as in `100J`.
  - three to six colors, in order and with spaces between. If five or six make a resistor backward,
    that's among their meanings.
- It's proved that the step that reads prefixes takes a resistor's small `m`, followed by nothing,
  digits or `ohms`, as milli or not at all, and that the megohms are never put first. For the whole
  field, that's only tested, as is taking whole milliohms.
- Every other spelling is only tested, and so are refusals, the switch of kind, which other meanings a
  text has, and the tolerance and voltage that a marking gives.

**The drawers** ([entry.stet](site/src/inventory/entry.stet),
[cabinet.stet](site/src/rules/cabinet.stet))

- It's proved that a drawer keeps the figures that were read from its marking and fields, and never
  swaps one for a typical figure. No can below 0.1 µF is made, and no capacitor's voltage is guessed.
  The rules on taking parts, on adding, changing and removing a drawer, and on emptying the sample are
  proved too.
- It's proved that an import changes nothing until it gets a yes, and then passes on just the drawers
  that it asked about. Its list has every other meaning that the search knows on the row's kind, so a
  row that isn't listed may still have been misread.
- Reading each field and a CSV file, a package's typical figures and saving are only tested. So is
  Undo, apart from its last check, that what's saved is still what this tab last saw.

**The repair list** ([repair.stet](site/src/rules/repair.stet), [plan.stet](site/src/planner/plan.stet))

- It's proved that the list never holds more than 40 places, that adding or changing a line is refused
  just when the rules on its places or an out-of-date form say so, and that a change is made whole and
  touches no other line. "Take all" removes and records exactly the plan's parts, once, or nothing. A
  taken place is flagged exactly when it breaks its line's limits, and each part that could exceed its
  rating is marked.
- It's checked on every call that a plan's arrangements pass, go only to untaken places, and together
  use no more than you own. It's proved that no plan skips that check, and one that failed would panic.
- It's only tested that a plan is the best one, by comparing it with every plan on small cabinets, and
  that one that's cut short keeps its promises. Why a place is empty, which limits a taken place
  breaks, what to buy, and that the plan follows every change are only tested too.

The times under "Known limits" were measured by hand.

## The code

    stet prove --thorough             # proves the claims
    stet test --thorough --scripts    # runs the tests
    stet release                      # writes the site to site/dist

All of it is in site/src, with each file's tests beside it. The page's tests share
[helpers.tests](site/src/helpers.tests). The spec functions, the slow models and the tests' copies of
messages are kept apart from the code that they check, so that one slip can't change both.

| Folder | What's in it |
|-|-|
| rules/ | The physics, the judge, the search and their proofs. `hunt` proposes in floats, `judge` decides exactly, and `effort` counts the steps. |
| notation/ | Reading and writing values and other quantities. `markings` says what a value may mean, or why it's refused. |
| finder/ | The search screen, and the search in the background |
| planner/ | The plan. `draft` proposes one, by an exact search in `allot` and `packing`, and `plan` decides. |
| repair/ | The repair list's screen |
| inventory/ | What's saved, the drawers' screen and their CSV files |
| drawing/ | Pictures of parts, boards and gaps |

It uses Stet's look, data_table, undo, uploads, icons, dialog, tabs, toasts and tooltips. It leaves out
combobox, since a value's other meanings should stay in sight and not in a list that closes, and
zoomable, since a drawing has three parts at most. An import's question is a dialog of its own, since
`dialog.confirm` has no room for a list. That list is plain sentences and not a data_table, which
would show only a page or a screenful of them to a screen reader or the browser's Find. The repair
list isn't a data_table either, since its places are drawn cards in an order that the plan depends on.
