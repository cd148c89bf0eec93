# Parts Drawer Search

A page that finds the resistor or capacitor you need among the parts you own. If the exact value is
missing, it looks for two or three parts that make it, in a row or side by side. It draws each
arrangement with its worst-case range, and pulls open the drawers that it needs. It can also plan a
whole repair, so that an early choice doesn't use up what a later one needs.

It's written in Stet, and runs in the browser with no server. Stet's pages are experimental, and this
one has only been tried in Chromium.

    stet run --watch    # serves it at http://127.0.0.1:8080
    stet release        # writes the site to site/dist

## Using it

1. **Type the value** however you have it: `4k7`, `4.7 kΩ`, `472`, `4701`, `01C`, `0.1 µF`, `104K`,
   `2A104J`, `100nK63` or `yellow violet red gold`. The page says how it read that, and offers any
   other meaning.
2. **Give the limits:** the allowed error, such as `5` or `+80/-20`, the most voltage across it, and
   the gap that it has to fit. If nothing passes, the page says which limit is in the way.
3. **Take the parts,** and they come off your stock. Undo puts them back.
4. **Or add the search to the repair list,** with a name and a number of places. The list shares your
   parts out among all of its places, and says which drawers to open and what to buy. **Take all**
   takes the parts, and keeps the places on the list to solder from.
5. **If a place is empty,** the pencil on its line changes that line's limits, and the plan follows.

The page starts with sample drawers. Under **Your drawers**, enter your own or import a CSV file.
Export one to see its columns. An import replaces all of the drawers, so it asks first. They're kept
in your browser alone, so export them for a backup. The repair list isn't in that file.

## The rules that it keeps

### Proved

The proofs are about the rules, and not about the screens or the storage. That a form or a button
hands a rule the right thing, and that its answer is shown and saved, is only tested. That goes for
every rule below.

**Everything that the search returns is sound,** for any drawers and any request (`is_sound`, in
[judge.stet](site/src/rules/judge.stet)). Sound means these four things. The first two hold wherever
each part falls in its tolerance.

- **Its value is within the allowed error,** on each side.
- **No part exceeds its rating:** power and voltage for a resistor, and voltage for a capacitor. That
  includes a resistor that's hottest in the middle of its tolerance, and not at either end.
- **It uses no more of a part than its drawer holds,** no more parts than you allowed, and only the
  kind that you asked for.
- **Its parts' bodies fit in the gap,** square to its sides and without overlapping.

**A shortlist is for the request and the drawers that it was asked for,** however long it takes, and is
sound for those (`Outcome`, in [outcome.stet](site/src/finder/outcome.stet)). That the screen shows it
only while they stay the same is only tested.

**A sound arrangement is never turned down** by the search's final check (`should_pass`). That the
search comes up with every such arrangement, and lists the best first, is only tested.

**Every plan is sound** (`Plan`, in [plan.stet](site/src/planner/plan.stet)). Each arrangement is
sound for its own line, only places that aren't yet taken get one, and the whole plan uses no more of
a part than its drawer holds. This is checked on every call, and it's proved that no plan skips the
check. One that failed it would panic. An empty plan would pass, so that a plan is the best one is
only tested.

**"Take all" removes exactly the plan's parts, once, or nothing** (`Plan.take_all`). It goes ahead
exactly when the drawers and the untaken places are still those that the plan was made for. Each
arrangement is then recorded on its own line, with its drawers' labels.

**The list never holds more than 40 places,** and a line never has fewer than have been taken
([repair.stet](site/src/rules/repair.stet)). Adding or changing a line is refused exactly when it
would break that, when the line would have no places, or when the line has changed since it was
opened. The other lines stay as they were.

**A line's change is made whole, or not at all** (`Repair.change`). The line gets just the name,
places and limits that were given, and keeps its position, value, kind and taken places. The change
is handed only the list, so it can't reach the stock.

**A taken place is flagged exactly when it breaks its line's limits** (`broken_limits`). Each part
that could exceed its rating is marked as overloaded (`needs`, in
[figures.stet](site/src/finder/figures.stet)). Which limits are named is only tested.

**The common ways of writing a value make the same search** (`spelling_makes_no_difference`, in
[query.stet](site/src/finder/query.stet)). Once the kind of part is chosen, each of these is read as
exactly the value that it stands for:

- a number with R, k, M or G, or with p, n or µ, with or without its unit: `4.7k`, `4.7 kΩ`, `0.1 µF`
- the same with the letter in place of the point: `4k7`, `R47`, `u1`
- plain ohms: `4700`, `4700 ohms`
- digit codes for values below a billion ohms or picofarads: `472`, `4701`, `104`. Three digits may
  be followed by F, G or J on a resistor, or by J, K, M or Z on a capacitor. There a J, K or M may
  be followed by two to five digits, as in `104K100`. That those are its voltage is only tested.
- three to six colors, in their order and with spaces between: `yellow violet red gold`

Some texts could be either a number or a code. On a resistor, `470` and `100G` are numbers, since
their digits end in 0, while `472` and `103G` are codes. A code that ends in 0 is covered only on a
capacitor and with its letter, as in `100J`.

That covers values up to 1 TΩ or 1 F, in whole thousandths of an ohm or a picofarad. It doesn't say
that any other text is read rightly or else refused.

**An import changes nothing until its question gets a yes,** and then passes on just the drawers that
it asked about (the claim in [app.stet](site/src/app.stet)).

**An import lists every other meaning that the search has for a row's value,** on its kind of part
(`Sheet.guesses`, in [sheet.stet](site/src/inventory/sheet.stet)). A meaning that the search doesn't
know isn't listed, so a row that's not on the list may still have been misread.

**Also proved:**

- If five or six colors with spaces between make a resistor backward, that's among their meanings.
- A resistor's number with a small `m`, and then nothing, more digits or `ohms`, is first read as just
  that many milliohms, or not at all (`read`, in [prefixed.stet](site/src/notation/prefixed.stet)).
  That's of the step that reads prefixes. That it holds for the whole field, also with an Ω, a comma or
  ratings, and that whole milliohms aren't refused, is only tested.
- Neither the form nor a file can make a can below 0.1 µF.
- A side of the gap that can't be read is never taken as no limit, in a search or on a line.
- A drawer keeps the value, tolerance, ratings and size that were read from its marking and its
  fields, and never swaps one for a typical figure. A capacitor's voltage is never guessed. Reading
  its tolerance, ratings, size and count rightly is only tested.
- Taking parts removes just those from the stock, or nothing if any is missing.
- Adding, changing or removing a drawer leaves the others as they were. An edit is refused exactly
  when the drawer has changed since it was opened, as from another tab. Saving an edit to a drawer
  that has been removed adds it again.
- Emptying the sample keeps every drawer that you added or changed, unless all that you did was to
  lower its count.
- Rounding only widens a range's percentages, and only raises a load. Which load is shown, and the
  range's ends in ohms or farads, are only tested.

### Where the proofs stop

- They take the circuit laws in [physics.stet](site/src/rules/physics.stet) and the meanings in
  [spellings.stet](site/src/notation/spellings.stet) as given. Tests check both against examples.
- They trust a drawer's figures. If a part isn't what its drawer says, nothing here can tell.
- They cover calls that return, and say nothing of how long those take. An overflow or a bad index is
  caught at run time, and panics.
- Of Undo they cover only its last check, that what's saved is still what this tab last saw
  (`take_back`, in [store.stet](site/src/inventory/store.stet)). The rest is tested, for every kind of
  change, with another tab's before and after it.
- Saved drawers are checked each time they're loaded.

### Only tested

- **The other spellings:** EIA-96 codes, voltage codes, commas, a capacitor's bare number, milli,
  prefixes as words, other tolerance letters, ratings after a value, and three or four bands held
  backward. So is the switch from one kind of part to the other, and which other meanings a marking
  has. On the page, whole shortlists are compared across spellings, for resistors and for capacitors.
- **The figures that a marking or a package gives.** Every tolerance letter and band, voltage code,
  EIA-96 value and package is pinned by a test, as is each band's paint.
- **The search misses nothing, and lists the best first.** The proofs would allow an empty shortlist.
  So on small cabinets it's compared with [a model](site/src/rules/model.tests) that tries every
  arrangement with its own sums, also right at each limit. The advice is compared with it too.
- **A plan is the best one,** by the repair list's rules below, unless the page says that a better one
  may exist. On small cabinets it's compared with trying every plan, and on crowded lists with
  planning from every arrangement. Planning is also cut short at several points, and compared with
  taking each place's first card and with searching the leftovers. The reason that a place is empty is
  compared with the search.
- **What's shown is what was found:** the figures' text, the drawings, the drawers to open, what to
  buy and each can's polarity warning.
- **A long search leaves the page free,** and its cards follow the request and the drawers, on kits of up
  to 2,016 drawers. The times below were measured by hand.
- **The plan follows every change,** from another tab too, and an import leaves the list alone.
- **A line's form** starts with its own limits, refuses what the search does, leaves the search's
  fields alone and fits a phone.
- **Reading the limits and a drawer's fields, saving, Undo and CSV files.** That includes which
  letters count as a tolerance, refusing a voltage such as `6,300 V` or a bare figure that needs its
  unit, and handing a form's drawer to the proved edit.

Run `stet prove --thorough` and `stet test --thorough --scripts` to check it all.

## Its other rules

- **The allowed error may be lopsided,** as in `+80/-20` or `-20/+80`. Either side may be 0. Below
  stays under 100%, and above may reach 900%. If nothing passes, the advice raises the smaller side,
  and both once they're level. It raises no side past 50%, and never lowers one.
- **A search that takes a while is made in the background,** with its advice. Until it's done, the page
  says that it's searching and shows no cards, and you can keep typing. That goes for a change to the
  drawers too. On a desktop, with 2,016 drawers, a key or a reload holds the page for up to 0.4 s, and
  most shortlists come within a second. If nothing passes, or the voltage overloads nearly everything,
  it can take far longer. A browser that can't start a worker waits for the search.
- **No number is parted from its unit** at the end of a line.
- **An import asks first.** It says how many drawers go and how many come, and names any column that
  it didn't read, by its place if it's filled in but has no heading. It lists each row whose value has
  another meaning on its kind of part, with the line, what was written, the meaning taken and the
  others. Cancel or Escape changes nothing. Undo takes an import back, until a reload or a change in
  another tab. A file with a bad row is refused, with no question.
- **Undo takes back only this tab's own changes,** newest first. If another tab has changed anything
  since one of them, Undo does nothing and says why, whether or not this tab had heard of that. Once it
  has heard, the button is grayed, but still says why if it's pressed. A browser has no lock on its
  storage, so of two saves within a few milliseconds, one may be lost.
- **A can below 0.1 µF is refused,** in the form and in a file, so write `47 µF` and not `47`. One
  that's already saved still opens and is searched, but its value has to be put right before it's
  saved from the form, or imported from an export.
- **A drawer's tolerance that's just a number below 1 is refused,** and so is a power that's just a
  number above 10, in the form and in a file. Write `0.5%`, `100 mW` or `25 W`. That's the whole rule:
  `±0.05` is still ±0.05%, and `10` is 10 W on any package. Drawers that are already saved stay as
  they are, and a search's allowed error may be `0.5`.
- **A bare `470` is 470, but `472` is a code.** Digits that end in 0 are read as a plain value, though
  a chip marked 470 is 47 Ω. A capacitor's plain number is in µF below 1, and otherwise in pF. On a
  resistor `104K` is 104 kΩ, but `103G` is a code. In the search, the other meaning is one click away.
  The drawer form shows the one that it took, and an import lists them all.
- **A small `m` is milli,** and a resistor's value goes in whole milliohms. So `2 mΩ` is 0.002 Ω, with
  2 MΩ as another meaning. `0.5 mΩ` and `4m7` are refused everywhere, the kind stays as chosen, and the
  search offers the megohms. A shunt of a fraction of a milliohm can't be kept. For megohms, write `M`
  or `meg`, also to search the drawers' table. On a capacitor, `4m7` is 4700 µF.
- **Three more sorts of marking have a second meaning,** which the search offers and an import lists.
  A resistor's code of two digits and E may be that many ohms, so `47E` is 3.01 MΩ or else 47 Ω. So may
  one that ends in 0 and J, so `4700J` is 470 Ω or else 4.7 kΩ. Where `u` or `µ` is a capacitor's point,
  with two or more digits after it, the value may be just the microfarads before it, unless that's
  none. So `10u16` is 10.16 µF or else 10 µF. No others are guessed at: `472J` and `10u6` have one
  meaning each, and `470E` has none.
- **On a capacitor, `104K100` is 100 nF ±10%, 100 V.** That's a three-digit code, then J, K or M in
  either case, then two or more digits, and no voltage code in front. On a resistor it's 104.1 kΩ, so
  a file has to give the kind of a chip that's marked so.
- **`22K` and `.047K` are resistors.** For capacitors, write `22p` and `.047uK`.
- **Five or six colors are read in the order typed.** If they make a different value backward, that's
  offered as another meaning, and if they make one only backward, they're read so. Three or four are
  turned round only if gold or silver comes first.
- **A voltage whose comma is followed by exactly three digits is refused,** wherever it's written,
  since `6,300 V` may be 6.3 V or 6300 V. In a value such a comma groups thousands, as in `4,700`. In
  millimeters, watts and percents, a comma is always the decimal mark.
- **A marking's tolerance or voltage doesn't change a request,** so `104K` finds what `100 nF` does.
  The search only offers the tolerance as the allowed error, with both of its sides, so `104Z` offers
  +80/−20%. In the drawer form they do count, and a field that contradicts them is refused. If the
  value contradicts itself, as `1E104K 50V` does, the lower voltage and the wider tolerance count.
- **Up to and including 10 pF, the tolerance letters B to G count in picofarads,** so `100D` is
  10 pF ±0.5 pF. Makers differ at exactly 10 pF, and this is the wider meaning.
- **A letter that may be a tantalum's voltage isn't taken for a tolerance,** so you type that in. It
  applies after a digit code, to C and D from 100 nF up, and to G and J above 1 µF. `106C` is just
  10 µF, but `2A475J` has its voltage in front, and so is ±5%. The `FD` of `10 uFD` is only the unit.
- **Every capacitor has to stand the whole voltage, even in a row.** Under a steady voltage they share
  it by their leakage, which no marking gives.
- **Space is a gap's length, width and height.** Parts stand as they're usually mounted, square to its
  sides, and are never stacked. Leave your own room for leads and solder.
- **The order** is fewest parts, then smallest worst-case distance from the wanted value to a
  millionth, however lopsided the error, then smallest area, with up to ten of each size. An
  arrangement is left out if it would still pass with parts taken away.
- **A package's size, and a resistor's ratings, are typical figures** unless you enter your own. A
  typical rating is shown like a typed one. Temperature, aging, ripple and a ceramic's loss of
  capacitance under bias aren't modeled.

## The repair list's rules

- **The list holds 40 places,** taken ones included. A line keeps the value and kind that it was added
  with, and has at least one place, and no fewer than have been taken. It's saved with the drawers,
  and Undo covers it. An import, or emptying the sample, leaves it alone. It sets nothing aside, so
  the search still sees the whole stock.
- **"Change this line"** changes its name, places, allowed error, voltage, most parts and space. The
  limits are read just as the search's are. It's all saved as one Undo step, or else nothing is, and
  the form stays open and says why. The line keeps its position, and the stock, the other lines and
  the search's fields stay as they were. Other lines may get different parts from the new plan.
- **The plan** gives each place one arrangement that passes, or none, and never uses more of a part
  than you own. It fills as many places as it can, then uses the fewest parts, and then gives the
  first place the earliest arrangement in the search's order, then the second, and so on. Being empty
  counts as last. The same drawers and list always give the same plan.
- **Its limit.** If settling that would take more than a few seconds, the page says that a better
  plan may exist. The one that it shows fills at least as many places as taking each one's first card
  in turn would, and leaves no place empty that the leftover parts could fill. The limit is 600
  million steps for resistors, and as many for capacitors, each of which is about 2 seconds on a
  desktop. It isn't a time, so a slower device takes longer and gets the same plan. Lists that reach
  it tend to have dozens of places that would use up nearly all of the stock. If at most one place
  could be filled, there's nothing to share out, so the page never says it.
- **A plan that takes a while is worked out in the background.** Until it's done, only the taken
  places show, and there's no "Take all". Past the limit it still makes a search or two for each empty
  place. If nothing passes any of 40 lines, that takes about 3 s with 500 drawers, and 35 s with 2,000.
- **A line opens in the search with its value written out,** so one added as `472` opens as `4.7 kΩ`.
- **An empty place** says that nothing passes if a search for it would find nothing now, and otherwise
  that other places use its parts.
- **"Take all"** removes exactly the parts shown, once, or nothing, as one Undo step. Those places
  stay on the list, and show what was taken and from where, whatever happens to the drawers. They count
  as filled, and are never planned again. Removing a line or clearing the list puts nothing back.
- **New limits don't undo what's been taken.** A taken place that doesn't meet them stays taken, and
  still counts as filled, so it isn't under "To buy". Its card says which limits it breaks and which
  parts would be overloaded, and the top of the list warns of it. To plan other parts for it, give the
  line another place.

## The code

All of it is in site/src, with each file's tests beside it.

| Folder | What's in it |
|-|-|
| rules/ | The physics, the judge, the search and their proofs. `hunt` proposes in floats, and `judge` decides exactly. |
| notation/ | Reading and writing values, markings and other quantities, and what each spelling means |
| finder/ | The search screen, and the search in the background |
| planner/ | The plan. `draft` proposes one, by an exact search in `allot` and `packing`, and `plan` decides. |
| repair/ | The repair list's screen |
| inventory/ | What's saved, the drawers' screen and their CSV files |
| drawing/ | Pictures of parts, boards and gaps |

It uses Stet's look, data_table, undo, uploads, icons, dialog, tabs, toasts and tooltips. It leaves out
combobox, since a value's other meanings should stay in sight and not in a list that closes, and
zoomable, since a drawing has three parts at most. An import's question is a dialog of its own, since
`dialog.confirm` has no room for a list. That list is plain sentences and not a data_table, which
would show only a page or a screenful of them to a screen reader or the browser's Find. The repair
list isn't a data_table either, since its places are drawn cards in an order that the plan depends on.
