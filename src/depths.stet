// Finds channels that lie below the bottom of one of their junctions.
import ./network { End, Link }

// The end of `link` that's at `junction` lies `depth` millimeters below that junction's bottom.
pub data BelowBottom { link: Size, junction: Size, depth: Int }

pub spec fn lies_below(link: Link, tolerance: Int) -> Bool {
  link.channel() is some(channel)
    and (channel.start.bottom < channel.start.junction_bottom - tolerance
      or channel.end.bottom < channel.end.junction_bottom - tolerance)
}

// Names each channel once, at the end that's further below, or in a tie at its start.
pub fn find_below_bottom(links: [Link], tolerance: Size) -> List<BelowBottom> {
  claim every number, link in links {
    (any found in result { found.link == number }) == lies_below(link, tolerance)
  }

  claim every at in 1..result.size { result[at - 1].link < result[at].link }

  var found = List<BelowBottom>()
  for number, link in links {
    invariant every one in found { one.link < number }

    channel = link.channel() else continue
    start_depth = -channel.start.above_junction()
    depth = max(start_depth, -channel.end.above_junction())
    if depth > tolerance {
      junction = if depth == start_depth { link.from } else { link.to }
      found.push(BelowBottom { link: number, junction, depth })
    }
  }

  found
}

// A wrong reference level, or lying below sea level, neither makes this finding nor hides it.
pub proof fn reference_level_is_ignored(link: Link, moved: Link, shift: Int, tolerance: Size) {
  require link.channel() is some(was)
    and moved.channel() is some(now)
    and is_moved(was.start, now.start, shift)
    and is_moved(was.end, now.end, shift)

  claim lies_below(moved, tolerance) == lies_below(link, tolerance)
}

spec fn is_moved(was: End, now: End, shift: Int) -> Bool {
  now.bottom == was.bottom + shift and now.junction_bottom == was.junction_bottom + shift
}
