import json
import test_tabs { BrowserTab, open_blank_tab }
import ./inventory/sheet
import ./inventory/store { Saved }
import ./rules/cabinet { Cabinet }

// Few enough parts that the answers can be worked out by hand.
const few_parts = """
  drawer,kind,value,tolerance,count,package,voltage
  A1,resistor,1k,1%,3,axial 1/4 W,
  A2,resistor,2k,1%,1,0603,
  A3,resistor,3k,5%,8,axial 1/4 W,
  A10,resistor,6k,2%,2,0805,
  B1,capacitor,100n,10%,4,ceramic disc,50
  B2,capacitor,47u,20%,2,small can,10
  """

pub fn open_with_few_parts(address: Str = "/") -> BrowserTab {
  open_with_drawers(few_parts, address)
}

pub fn open_with_drawers(csv: Str, address: Str) -> BrowserTab {
  drawers = sheet.read(csv) catch error { panic("the test's drawers should read") }
  tab = open_blank_tab()
  tab.store(:local, "drawers", json.encode(Saved { cabinet: Cabinet.of(drawers) }))
  tab.visit(address)
  tab
}
