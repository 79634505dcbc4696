// The title, the table of plants to order and the scale bar. Lengths here are in pixels.
import markup
import ./hedges { Row }
import ./plan { Plan }

pub const width = 400.0
pub const height = 580.0

const row_height = 34

// `scale` is the garden's, in pixels per meter.
pub fn draw(plan: Plan, scale: F64) -> Html {
  schedule = hedges.schedule(plan.beds)
  used = schedule.rows.filter(row => row.beds > 0)
  plot_area = plan.plot.boundary.area().to_fixed(0)
  """
    <text y="34" font-size="42" letter-spacing="5">PARTERRE</text>
    <text y="68" font-size="17" font-style="italic">{plan.mirrored_area.to_fixed(0)} of {plot_area} m² can be mirrored about the dashed axis</text>
    <g font-size="14" text-anchor="end">
    <text x="250" y="124">Beds</text><text x="310" y="124">m²</text>
    <text x="400" y="108">Hedge</text><text x="400" y="124">plants</text>
    </g>
    <path d="M0 134H400" stroke="#3d382f"/>
    <g font-size="18">
    {List.filled_by(used.size, i => flower_row(used[i], 162 + i * row_height))}
    </g>
    <g transform="translate(0 {146 + used.size * row_height})">
    <path d="M0 0H400" stroke="#3d382f"/>
    <g font-size="18" font-weight="bold">
    <text y="28">Total</text>
    <text x="250" y="28" text-anchor="end">{plan.beds.size}</text>
    <text id="plants-total" x="400" y="28" text-anchor="end">{schedule.plants}</text>
    </g>
    <g font-size="16">
    <path d="M8 80h12" stroke="#2c4f2b" stroke-width="12" stroke-linecap="round"/>
    <path d="M8 80h0M20 80h0" stroke="#79a854" stroke-width="5" stroke-linecap="round"/>
    <text x="38" y="85">Each dot is a hedge plant, about {(plan.style.spacing * 100).to_fixed(0)} cm apart</text>
    <path d="M14 117l8 -14h-16z" fill="#9c3d2e"/><text x="38" y="115">Entrance</text>
    <circle cx="14" cy="140" r="10" fill="#4f7a3f"/><text x="38" y="145">Existing tree</text>
    <circle cx="14" cy="170" r="9" fill="#8fbfcc" stroke="#a79c88" stroke-width="3"/>
    <text x="38" y="175">Water basin, to balance a tree</text>
    <g transform="translate(0 220)">{scale_bar(scale)}</g>
    </g>
    </g>
    """
}

fn flower_row(row: Row, y: Int) -> Html {
  """
    <rect y="{y - 16}" width="28" height="20" rx="5" fill="{row.flower.color}" stroke="#2c4f2b" stroke-width="2"/>
    <text x="38" y="{y}">{row.flower.label}</text>
    <text x="250" y="{y}" text-anchor="end">{row.beds}</text>
    <text x="310" y="{y}" text-anchor="end">{row.area.to_fixed(0)}</text>
    <text id="plants-{row.flower.name}" x="400" y="{y}" text-anchor="end">{row.plants}</text>

    """
}

// The bar is the longest round length that fits.
fn scale_bar(scale: F64) -> Html {
  meters = [100.0, 50, 20, 10, 5, 2, 1, 0.5, 0.2, 0.1].first_where(length => length * scale <= 330)
    else panic("a plot with room for a path is over 0.3 m long")
  length = meters * scale
  """
    <rect width="{length.to_fixed(2)}" height="8" fill="none" stroke="#3d382f"/>
    <rect width="{(length / 2).to_fixed(2)}" height="8"/>
    <text x="{(length + 10).to_fixed(2)}" y="9">{meters} m</text>
    """
}
