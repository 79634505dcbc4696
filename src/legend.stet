// The title, the table of plants to order, the key and the scale bar. Lengths here are in pixels.
import markup
import ./basins
import ./hedges { Row }
import ./palette
import ./plan { Plan }

pub const width = 400.0
pub const height = 680.0

pub const hatch_width = 1.3
pub const hatch_opacity = 0.5

const row_height = 34
const key_row_height = 30

// `scale` is the garden's, in pixels per meter.
pub fn draw(plan: Plan, scale: F64) -> Html {
  schedule = hedges.schedule(plan.beds)
  used = schedule.rows.filter(row => row.beds > 0)
  key = key_for(plan)
  plot_area = plan.plot.boundary.area().to_fixed(0)
  """
    <text y="34" font-size="42" letter-spacing="5">PARTERRE</text>
    <text y="68" font-size="17" font-style="italic">{plan.mirrored_area.to_fixed(0)} of {plot_area} m² can be mirrored about the dashed axis</text>
    <g font-size="14" text-anchor="end">
    <text x="250" y="124">Beds</text><text x="310" y="124">m²</text>
    <text x="400" y="108">Hedge</text><text x="400" y="124">plants</text>
    </g>
    <path d="M0 134H400" stroke="{palette.ink}"/>
    <g font-size="18">
    {List.filled_by(used.size, i => flower_row(used[i], 162 + i * row_height))}
    </g>
    <g transform="translate(0 {146 + used.size * row_height})">
    <path d="M0 0H400" stroke="{palette.ink}"/>
    <g font-size="18" font-weight="bold">
    <text y="28">Total</text>
    <text x="250" y="28" text-anchor="end">{plan.beds.size}</text>
    <text id="plants-total" x="400" y="28" text-anchor="end">{schedule.plants}</text>
    </g>
    <g font-size="16">
    <g id="key">
    {List.filled_by(key.size, i => key_row(key[i], 80 + i * key_row_height))}
    </g>
    <g id="scale-bar" transform="translate(0 {100 + key.size * key_row_height})">{scale_bar(scale)}</g>
    </g>
    </g>
    """
}

fn flower_row(row: Row, y: Int) -> Html {
  """
    <rect y="{y - 16}" width="28" height="20" rx="5" fill="{row.flower.color}" stroke="{palette.hedge}" stroke-width="2"/>
    <text x="38" y="{y}">{row.flower.label}</text>
    <text x="250" y="{y}" text-anchor="end">{row.beds}</text>
    <text x="310" y="{y}" text-anchor="end">{row.area.to_fixed(0)}</text>
    <text id="plants-{row.flower.name}" x="400" y="{y}" text-anchor="end">{row.plants}</text>

    """
}

// The symbol is drawn around the origin.
type KeyEntry { symbol: Html, label: Text }

// Lists only what the plan has. Every plan has an entrance, paving and some gravel beside that.
fn key_for(plan: Plan) -> List<KeyEntry> {
  var key = List<KeyEntry>()
  if not plan.beds.is_empty() {
    key.push(KeyEntry {
      symbol: """
        <path d="M-6 0h12" stroke="{palette.hedge}" stroke-width="12" stroke-linecap="round"/>
        <path d="M-6 0h0M6 0h0" stroke="{palette.hedge_plant}" stroke-width="5" stroke-linecap="round"/>
        """,
      label: "Each dot is a hedge plant, about {(plan.style.spacing * 100).to_fixed(0)} cm apart",
    })
  }

  key.push(KeyEntry { symbol: swatch(palette.paving), label: "Paving, for paths and clearings" })
  key.push(KeyEntry {
    symbol: """
      {swatch(palette.gravel)}
      <path d="M-9 -5h0M1 -6h0M9 -3h0M-4 0h0M4 2h0M-9 5h0M-1 6h0M9 6h0" stroke="{palette.grit}" stroke-width="2.5" stroke-linecap="round"/>
      """,
    label: "Gravel",
  })

  key.push(KeyEntry {
    symbol: "<path d='M0 7l8 -14h-16z' fill='{palette.entrance_arrow}'/>",
    label: "Entrance",
  })

  if not plan.plot.trees.is_empty() {
    key.push(KeyEntry {
      symbol: "<circle r='10' fill='{palette.foliage}'/>",
      label: "Existing tree",
    })
  }

  if not basins.of(plan).is_empty() {
    key.push(KeyEntry {
      symbol: "<circle r='9' fill='{palette.water}' stroke='{palette.basin_rim}' stroke-width='3'/>",
      label: "Water basin, to balance a tree",
    })
  }

  if not plan.plot.drains.is_empty() {
    key.push(KeyEntry { symbol: "<circle r='9' fill='{palette.iron}'/>", label: "Drain cover" })
  }

  if plan.plot.window is some(window) {
    key.push(KeyEntry {
      symbol: "<g transform='translate(0 6) scale(0.8)'>{window_symbol()}</g>",
      label: "Window, with the eye {window.height.to_fixed(2).without_trailing_zeros()} m up",
    })
  }

  if plan.beds.any(bed => bed.is_hidden) {
    key.push(KeyEntry {
      symbol: """
        {swatch("none")}
        <path d="M-14 0l10 -10M-14 10l20 -20M-4 10l18 -18M6 10l8 -8" stroke="{palette.ink}" stroke-width="{hatch_width}" opacity="{hatch_opacity}"/>
        """,
      label: "Hatched beds are hidden from the window",
    })
  }

  key
}

// Two panes, with rays that point up, the way that the window faces.
pub fn window_symbol() -> Html {
  """
    <path d="M-17 -4h34v8h-34zM0 -4v8M-9 -9l-6 -9M0 -9v-11M9 -9l6 -9" fill="#d6ecf7" stroke="#1f4e79" stroke-width="2" stroke-linecap="round"/>
    """
}

fn swatch(color: Str) -> Html {
  """
    <rect x="-14" y="-10" width="28" height="20" fill="{color}" stroke="{palette.basin_rim}"/>
    """
}

fn key_row(entry: KeyEntry, y: Int) -> Html {
  """
    <g transform="translate(14 {y})">{entry.symbol}</g><text x="38" y="{y + 5}">{entry.label}</text>

    """
}

// The bar is the longest round length that fits.
fn scale_bar(scale: F64) -> Html {
  meters = [100.0, 50, 20, 10, 5, 2, 1, 0.5, 0.2, 0.1].first_where(length => length * scale <= 330)
    else panic("a plot with room for a path is over 0.3 m long")
  length = meters * scale
  """
    <rect width="{length.to_fixed(2)}" height="8" fill="none" stroke="{palette.ink}"/>
    <rect width="{(length / 2).to_fixed(2)}" height="8"/>
    <text x="{(length + 10).to_fixed(2)}" y="9">{meters} m</text>
    """
}
