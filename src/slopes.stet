// Finds where water would have to run uphill.
import ./network { Link }

// Returns the positions of the links that climb by more than `allowed_rise` millimeters.
pub fn uphill_links(links: [Link], allowed_rise: Size) -> List<Size> {
  var uphill = List<Size>()
  for number, link in links {
    if link.channel() is some(channel) and channel.rise() > allowed_rise { uphill.push(number) }
  }

  uphill
}
