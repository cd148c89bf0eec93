# Reviews

## 2027-01-09, at 8462c04

I found two bugs, and changed no code. Both were seen in the page from `stet build`, in Chromium.

### Bugs, worst first

**1. A fraction of a milliohm is read as megohms, with no other meaning and no warning.**

- *Input.* Import this file, and agree. Then search for `500k` at 2% and 12 V.

      drawer,kind,value,tolerance,count,package,voltage
      S1,resistor,0.5 mΩ,1%,4,1206,
      S2,resistor,1m5,1%,4,1206,

- *Right answer.* These are current shunts of 0.0005 Ω and 0.0015 Ω. README.md says that a small `m`
  is milli, and that an import lists each row whose value has another meaning. So they should be
  stored as that, or refused as `0.0005` and `R0005` are. They should never pass for 500 kΩ.
- *What it did.* The import's question listed nothing, and the drawers became 500 kΩ and 1.5 MΩ. The
  search's first card was S1, "495 kΩ to 505 kΩ", bearing "up to 0.291 mW of its 250 mW". That puts a
  short circuit across 12 V. The drawer form also saves `0.5 mΩ` as 500 kΩ. The search reads `2 mΩ`
  as 0.002 Ω, but `1.5 mΩ` as 1.5 MΩ, and offers nothing else.

**2. With large kits, a gap that holds just one part freezes the page for up to a minute.**

- *Input.* Import two kits of 1% resistors, one 0603 and one 0805, each with the E96 values from 1 Ω
  to 9.76 MΩ and 25 of each. That's 1,344 drawers. Allow 20% at 5 V, give a gap of 2 × 1.25 mm, which
  is one 0805's, and leave the most parts at 3. Then type `4k7`.
- *Right answer.* The single parts, headed by 4.75 kΩ, in a second or two. No two of these parts fit
  in that gap, so there's nothing else to list. With at most one part, those three keys take 2 s.
- *What it did.* It gave that list, but the three keys held the page for 58 s, with nothing to say
  that it was working. One search takes about 20 s, or 26 s at 1%, where nothing passes. Without the
  gap, it takes 0.3 s. The request is in the address, so a reload freezes again. With the 0603 kit
  alone, a search takes 2 s and the three keys take 7 s.
- The repair list is slow in the same gap. With the 0603 kit alone, one line for 150 Ω at 10% gets "A
  better plan may exist. There were too many ways to share out these parts", though it has one place.
  Forty lines, for 100 Ω to 139 Ω, fill no place and take 19 s. README.md gives about 3 s for that
  with 500 drawers.

### For the owner to decide

I tried each of these. None breaks a rule, and most look deliberate, but each could hurt a user.

- **Undo can erase another tab's work,** if it comes before this tab has heard of that work. Set H4
  to 8 in one tab and press Undo in the other, and H4 is back to 3. I saw this only with the news held
  back in a test. A real tab that was frozen, or reached by Back, heard in time.
- **`62,500 mW` is stored as 62.5 W,** though the comma in `62,500 W` is a decimal mark. A 100 Ω 0402
  then passes at 12 V, bearing 1.46 W. Should it be refused, as `6,300 V` is? Likewise, a count of
  `5.000` in a file with semicolons is stored as 5.
- **`47E`, an old way to write 47 Ω, is imported as 3.01 MΩ** if its tolerance is blank or 1%, even on
  an axial part. It's read as an EIA-96 code, and the question lists nothing.
- **A chip marked `470` is saved from the form as 470 Ω,** though it's 47 Ω. The form shows what it
  took, but not the other meaning. And `22K` typed under Capacitor turns into a 22 kΩ resistor.
- **"To buy" leaves out the space.** A line for 4.7 kΩ at most 2 mm high is listed as "4.7 kΩ ±2%,
  5 V", so she may buy one that doesn't fit. A taken place that breaks its line's new limits isn't
  listed there at all, though it's warned of.
- **A rating has no margin, and may be only a typical one.** H3, a 22 µF 10 V ceramic, passes at 10 V
  as "17.6 µF to 26.4 µF", with no word that bias would lower that. A resistor's typical ratings look
  just like typed ones.
- **An import can't be undone after a reload,** and then the old drawers are gone.
- **If the saved drawers are damaged,** the page warns and shows the sample. Taking a sample part then
  ends the warning, and neither Undo nor anything else on the page brings the old text back.
- **If storage is full,** "Took 1 part" shows beside "Your changes couldn't be saved", and a reload
  puts the part back.

### What else I tried

- 600 random cabinets and repair lists on the page, against a model of my own that tries every
  arrangement and every plan. They had lopsided errors, gaps, tight ratings and scarce parts. Each
  plan was the best, and each empty place gave the right reason.
- About 150 spellings, the largest and smallest values and limits, and the 40-place limit.
- Double clicks on Remove and "Take all", changing a line after taking its parts, emptying the
  sample, odd addresses, long names, and a screen 340 px wide.
- Files with a repeated column, a repeated header or a ragged row, which were all refused.

## 2027-01-09, again, at 0a5e77e

I looked where the review above didn't, found one more bug, and changed no code. It was all tried in
the page from `stet build`, in Chromium. I didn't try that review's two bugs again.

### Bug

**3. With large kits, typing a value freezes the page for up to a minute, with no gap given,** if its
first digits make a value that the voltage would overload. Bug 2 needs a tight gap, so check this one
separately.

- *Input.* Import three kits of 1% resistors, in 0402, 0603 and 0805, each with the E96 values from
  1 Ω to 9.76 MΩ and 25 of each. That's 2,016 drawers. Allow 20% at 9 V, with any space and three
  parts. Then type `150k`, a key at a time.
- *Right answer.* The shortlist headed by 150 kΩ, in a second or two. She owns that very value.
  Pasting `150k` takes 0.5 s, and typing it at 0 V takes 1.6 s.
- *What it did.* It gave that list, but the four keys held the page for 54 s, with nothing to say that
  it was working. `220k` at 5% and 12 V took 36 s. A search for `150` itself, where nothing passes,
  takes 34 s, and a reload then freezes for as long again. Without the 0402 kit (1,344 drawers),
  typing `150k` takes 17 s, and with the 0603 kit alone it takes 2 s.

### For the owner to decide

I tried each of these. None breaks a rule, but each could hurt a user.

- **Undo doesn't say what it took back, and there's no Redo.** Add a drawer, go to the search, take a
  part, and double-click Undo. The part is back, but the new drawer is gone too, with no message and
  on a screen that isn't showing. It has to be noticed, and typed in again.
- **Allowing more error can fill fewer places,** on a list that says "A better plan may exist". Own one
  of each E24 value from 1 kΩ to 910 kΩ, in 1% 0603. Add lines of four places, at 2% and 5 V, for
  85.5k, 90.5k, 84.5k, 33.5k, 35.5k, 35.5k, 53.5k, 83.5k, 40.5k and 77.5k. 26 places are filled.
  Change the first line to 3% or 5%, and only 24 are, so "To buy" grows, though the old plan still
  passes.
- **An import takes a bare tolerance or power as it stands, however unlikely.** A tolerance of `0.05`,
  which is how a spreadsheet holds 5%, is stored as ±0.05%. A power of `100`, meant as milliwatts,
  makes a 100 W 0603. The question mentions neither, and the search trusts both.
- **More values are imported with one meaning, and aren't listed in the question.** On an axial 1 W
  resistor, `470J` is 47 Ω and `100 J` is 10 Ω, though a bare `470` is 470 Ω. A disc's `103P` (10 nF,
  +100/−0%) is 103 pF. With a point for thousands, `4.700` is 4.7 Ω, and a large can's `2.200 uF` is
  2.2 µF.
- **The kind stays at Capacitor for a resistor's value of three digits.** In the drawer form, with
  Capacitor left over from the last drawer, `4k7` switches to a resistor, but `220k` is 22 pF. The
  other way, the capacitor markings `4R7` and `1K104J` (80 V) become resistors. The form does show
  what it took.
- **Ditto marks in a file swallow rows.** If a notes column has a lone `"` on two rows, the later of
  them and all between are dropped. That's valid CSV, and the only sign is the question's count.

### What else I tried

- 870 random searches of the sample. Each of their 2,000 cards matched my own sums for its range, its
  loads and its place in the order. Each of 320 clicks on the advice led to a match.
- 1,300 random lists of up to 40 places, on cabinets of up to 228 drawers. Each was settled within a
  second. "Take all" removed just what "Drawers to open" listed, and a reload showed the same places.
- Changing a line, Undo, leaving the screen and a change from another tab, all while a hard plan was
  being worked out. It gave the same plan as a fresh load, and so did a browser with no workers.
- Double clicks on the forms' Save and Add, and double taps where Save covers a Remove button. Each
  acted once.
- Exporting and importing labels that look like formulas, or hold quotes, separators or emoji. All
  came back the same. Files in UTF-16 or Windows-1252, or with an unclosed quote, were refused.
- Several changes in a row with storage full or denied, half an emoji in a label, odd text in the
  address, and searching the drawers' table by each kind of spelling.
