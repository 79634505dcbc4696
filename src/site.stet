// Chooses the ground that the pattern is laid out on, and its axis.
import ./axis { Axis, Choice }
import ./doors
import ./geometry { Polygon }
import ./network { Path }
import ./plot { Plot }
import ./reach
import ./style { Style, Swing }

// The plot without its cut-off ground, and the paths from its entrances, in the chosen axis's
// frame.
pub data Site { choice: Choice, framed: Plot, access: List<Path>, cut_off_area: F64 = 0 }

// The paths from the entrances, on the site that they were laid on. That's always the whole plot,
// with the axis that it would have without a window, so that a window can't change where they lead.
pub type Access { laid_on: Site }

pub fn Access.new(plot: Plot, path_width: F64) -> Access {
  choice = axis.choose(plot)
  paths = doors.paths_from(plot, choice.axis, path_width)
  Access { laid_on: Site { choice, framed: choice.axis.frame(plot), access: paths } }
}

// The axis is chosen for the whole plot, and then again for what's left if any ground is cut off.
// The plot is the one that the paths were laid for, with or without its window.
pub fn Access.site(self, plot: Plot, style: Style) -> Site {
  whole = @whole_site(plot, style.swing)
  @reached_site(plot, whole.choice.axis, style) else whole
}

// Without a window, the whole plot's axis is known already.
fn Access.whole_site(self, plot: Plot, swing: Swing) -> Site {
  if plot.window is none { @laid_on } else { @best_site(plot, [], swing) }
}

// Returns none if nothing is cut off, with the avenue on this axis.
fn Access.reached_site(self, plot: Plot, avenue: Axis, style: Style) -> Site? {
  Site { choice, framed, access, .. } = @laid_on
  found = try reach.of(framed, access, style.path_width, avenue.in_frame_of(choice.axis))
  reached = Plot { ..plot, boundary: found.outline.moved(p => choice.axis.to_plot(p)) }
  glades = found.glades.map(glade => glade.moved(p => choice.axis.to_plot(p)))
  Site { ..@best_site(reached, glades, style.swing), cut_off_area: found.cut_off_area }
}

// Returns this ground with its best axis. The paths are moved and not laid again, since in another
// frame they could reach other ground.
fn Access.best_site(self, plot: Plot, glades: [Polygon], swing: Swing) -> Site {
  choice = match plot.window {
    some(window) => axis.through(window, swing.to_radians(), plot, glades)
    none => axis.choose(plot, glades)
  }

  (from, to) = (@laid_on.choice.axis, choice.axis)
  access = @laid_on.access.map(path => path.moved(p => to.to_frame(from.to_plot(p))))
  Site { choice, framed: to.frame(plot), access }
}
