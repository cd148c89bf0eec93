// A picture of a part as it looks in the hand, with the marking that it would carry. It's centered
// on the origin, and reaches at most 34 to each side and 19 up and down.
import ../notation/bands
import ../notation/codes
import ../notation/prefixed { letter_code }
import ../rules/part { Part }

pub view PartArt(part: Part) {
  code = codes.digit_code(part.kind, part.amount) else letter_code(part.kind, part.amount)

  <g class="part-art">
    match part.package.body {
      :axial => <Axial part={part}/>
      :chip => <Chip is_resistor={part.kind == :resistor} code={code}/>
      :disc => {
        <path class="lead" d="M-34 0H34"/>
        <circle class="disc" r="19"/>
        <Print text={code} is_dark={true}/>
      }
      :box => {
        <path class="lead" d="M-34 0H34"/>
        <rect class="box" x="-25" y="-15" width="50" height="30" rx="3"/>
        <Print text={letter_code(part.kind, part.amount)}/>
      }
      :can => {
        <path class="lead" d="M-34 0H34"/>
        <rect class="can" x="-27" y="-16" width="54" height="32" rx="6"/>
        <rect class="stripe" x="17" y="-16" width="6" height="32"/>
        <g transform="translate(-4 0)"><Print text={letter_code(part.kind, part.amount)}/></g>
      }
    }
  </g>
}

view Axial(part: Part) {
  <path class="lead" d="M-34 0H34"/>
  <path
    class={if part.tolerance.above <= 200 { "metal-film" } else { "carbon-film" }}
    d="M-23-12h8q3 0 5 2h20q2-2 5-2h8q6 0 6 7v10q0 7-6 7h-8q-3 0-5-2h-20q-2 2-5 2h-8q-6 0-6-7v-10q0-7 6-7z"
  />
  if bands.of(part.amount, part.tolerance) is some(colors) {
    for at, band in colors key at {
      // The first band and the tolerance's are on the two bulges.
      is_tolerance = at == colors.size - 1 and colors.size > 3
      x = if is_tolerance { 17 } else if at == 0 { -21 } else { -19 + 8 * at }
      half = if at == 0 or is_tolerance { 12 } else { 10 }
      <rect class="band-{band.name}" x={x} y={-half} width="5" height={2 * half} fill={band.paint}/>
    }
  } else {
    <Print text={letter_code(part.kind, part.amount)} is_dark={true}/>
  }
  <rect class="shine" x="-24" y="-8" width="48" height="3" rx="1.5"/>
}

// Chip capacitors have no marking.
view Chip(is_resistor: Bool, code: Str) {
  <rect class="pad" x="-25" y="-12" width="50" height="24" rx="3"/>
  <rect
    class={if is_resistor { "thick-film" } else { "ceramic" }}
    x="-18"
    y="-12"
    width="36"
    height="24"
  />
  if is_resistor { <Print text={code}/> }
}

view Print(text: Str, is_dark: Bool = false) {
  <text class="print" class.dark-ink={is_dark} y="0.5" font-size={min(13, 54 / text.char_count())}>
    {text}
  </text>
}
