// Chooses the ground that the pattern is laid out on, and its axis.
import ./axis { Axis, Choice }
import ./doors
import ./geometry { Polygon }
import ./network { Path }
import ./plot { Plot }
import ./reach
import ./style { Style, Swing }

// The plot without its cut-off ground, and the paths from its entrances, in the chosen axis's
// frame.
pub data Site { choice: Choice, framed: Plot, access: List<Path>, cut_off_area: F64 }

// Returns the whole plot, with the axis that it would have without a window. The paths from the
// entrances are always laid for that axis, so that a window can't change where they lead.
pub fn whole_site(plot: Plot, path_width: F64) -> Site {
  choice = axis.choose(plot)
  access = doors.paths_from(plot, choice.axis, path_width)
  Site { choice, framed: choice.axis.frame(plot), access, cut_off_area: 0 }
}

// The whole plot's axis is tried first, and is kept if nothing is then cut off.
pub fn site_in(plot: Plot, whole: Site, style: Style) -> Site {
  frame = whole.choice.axis
  first = if plot.window is none { whole.choice } else { best_axis(plot, [], style.swing) }
  found = reach.of(whole.framed, whole.access, style.path_width, first.axis.in_frame_of(frame))
    else return if plot.window is none { whole } else { whole.turned_to(first, plot, 0) }

  reached = Plot { ..plot, boundary: found.outline.moved(p => frame.to_plot(p)) }
  glades = found.glades.map(glade => glade.moved(p => frame.to_plot(p)))
  whole.turned_to(best_axis(reached, glades, style.swing), reached, found.cut_off_area)
}

// The paths are moved and not laid again, since in another frame they could reach other ground.
fn Site.turned_to(self, choice: Choice, reached: Plot, cut_off_area: F64) -> Site {
  Site {
    choice,
    framed: choice.axis.frame(reached),
    access: @access.map(path => path.moved(p => choice.axis.to_frame(@choice.axis.to_plot(p)))),
    cut_off_area,
  }
}

fn best_axis(plot: Plot, glades: [Polygon], swing: Swing) -> Choice {
  match plot.window {
    some(window) => axis.through(window, swing.to_radians(), plot, glades)
    none => axis.choose(plot, glades)
  }
}
