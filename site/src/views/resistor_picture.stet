// A resistor as it looks on the bench.
import ../notation/color_code
import ../rules/resistor { Resistor }

// This goes inside an <svg>. It's 56 long and 18 thick, lying down, and centered on the origin.
pub view ResistorBody(resistor: Resistor) {
  live bands = color_code.bands(resistor)

  <g class="resistor">
    <title>{color_code.band_names(resistor) else ""}</title>
    <rect
      x="-28"
      y="-9"
      width="56"
      height="18"
      rx="7"
      fill={if color_code.is_precision(resistor) { "#9fd0e8" } else { "#e9d3a7" }}
      stroke="#00000055"
    />
    for i, band in @bands key i {
      // The tolerance band stands apart, which shows the end to read from.
      x = if i == @bands.size - 1 { 17 } else { -21 + i * 8 }
      <rect x={x} y="-8.5" width="4.5" height="17" fill={band.paint}/>
    }
    <rect x="-24" y="-6.5" width="48" height="3.5" rx="1.75" fill="#ffffff55"/>
    <rect x="-24" y="4.5" width="48" height="3.5" rx="1.75" fill="#00000018"/>
  </g>
}

pub view ResistorPicture(resistor: Resistor) {
  <svg viewBox="-42 -10 84 20" width="76" aria-hidden="true">
    <path d="M-41 0H41" stroke="#9a9ea6" stroke-width="2" stroke-linecap="round"/>
    <ResistorBody resistor={resistor}/>
  </svg>
}
