// Swatches that spell out a resistor's bands, for someone who'd rather not type colors.
import icons { Icon }
import ../notation/bands { Band }

pub view BandPicker(text: Str, on.write: Text) {
  <div class="band-picker" role="group" aria-label="Color bands">
    <span>"Bands"</span>
    for band in Band.all {
      <button
        type="button"
        class="plain"
        style.background-color={band.paint}
        aria-label="Add {band.name}"
        data-tip={band.name}
        on.click={on.write(with_band(text, band))}
      ></button>
    }
    <button
      type="button"
      class="ghost icon small"
      aria-label="Start over"
      data-tip="Start over"
      on.click={on.write("")}
    >
      <Icon name={icons.eraser}/>
    </button>
  </div>
}

// A band goes after those that are there already. Anything else in the field is replaced.
fn with_band(text: Str, band: Band) -> Text {
  so_far = bands.parse(text.lower_ascii()) else []
  bands.names(if so_far.size < bands.most { so_far + [band] } else { [band] })
}
