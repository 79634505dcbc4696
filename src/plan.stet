// Puts the whole design together.
import ./axis { Axis }
import ./beds { Bed }
import ./flowers
import ./hedges
import ./inspection
import ./layout { Layout }
import ./network { Path }
import ./plot { Plot }
import ./refusals
import ./rules
import ./sight
import ./site { Access, Site }
import ./style { Style }

// Everything here is in the plot's own coordinates. Each bed at an even position is followed by its
// twin.
pub data Plan {
  plot: Plot,
  style: Style,
  axis: Axis,
  mirrored_area: F64,
  area_without_window: F64? = none,  // what would be mirrored then, if there is a window
  cut_off_area: F64 = 0,
  paths: List<Path>,
  beds: List<Bed>,
  beds_lost_to_drains: Int = 0,  // with their twins
}

pub fn design(plot: Plot, style: Style) -> Plan {
  claim if succeeds { inspection.first_fault(result) is none }
  claim if succeeds { rules.are_kept(result) }
  claim if succeeds {
    identical(result.plot, plot) and identical(result.style, style)
  }

  access = Access(plot, style.path_width)
  chosen = access.site(plot, style)
  Site { choice, cut_off_area, .. } = chosen
  Layout { paths, beds: bare, graveled } = layout.of(chosen, style)
  area_without_window: F64? = if plot.window is none {
    none
  } else {
    access.site(Plot { ..plot, window: none }, style).choice.area
  }

  right = planted_beds(bare, style)
  placed = beds.with_twins(right).map(bed => bed.moved(p => choice.axis.to_plot(p)))
  plan = Plan {
    plot,
    style,
    axis: choice.axis,
    mirrored_area: choice.area,
    area_without_window,
    cut_off_area,
    paths: paths.map(path => path.moved(p => choice.axis.to_plot(p))),
    beds: placed.map(bed => Bed { ..bed, is_hidden: sight.is_hidden(bed, plot) }),
    beds_lost_to_drains: 2 * graveled.size,
  }

  if inspection.first_fault(plan) is some(fault) { panic("the plan breaks a rule: {fault.name}") }
  plan
}

// Whether there would be a bed with the narrowest paths and beds, and the rest of this style.
pub fn has_bed_at_smallest_widths(plot: Plot, style: Style) -> Bool {
  smallest = style.at_smallest_widths()
  access = Access(plot, smallest.path_width) catch refusals.AccessError(_) { return false }
  not layout.of(access.site(plot, smallest), smallest).beds.is_empty()
}

// Returns the first bed of each pair of twins.
pub fn Plan.one_side(self) -> List<Bed> { List.filled_by(@beds.size / 2, pair => @beds[2 * pair]) }

// Only the right half is planted, so that twins get the same planting.
fn planted_beds(take right: List<Bed>, style: Style) -> List<Bed> {
  chosen = flowers.alternate(right.map(bed => bed.outline), style.path_width)
  for i, edit bed in right { bed.flower = chosen[i] }
  hedges.set_out(edit right, style.spacing)
  right
}
