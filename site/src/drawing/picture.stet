// What a card or a place shows of an arrangement: its board, and how it lies in the gap.
import ../rules/judge { Arrangement }
import ../rules/space { Space, lay_out }
import ./board { Board }
import ./footprint { Footprint }

// The gap is seen from above, so a height alone isn't drawn. Nor is a gap that the parts don't fit.
pub view Picture(arrangement: Arrangement, labels: List<Text>, gap: Space, ...div) {
  has_outline = gap.length is not none or gap.width is not none

  <div ...>
    <Board arrangement={arrangement} labels={labels}/>
    if has_outline and lay_out(arrangement.parts().map(part => part.size), gap) is some(spots) {
      <Footprint spots={spots} space={gap}/>
    }
  </div>
}
