// What only the page asks about an evening. No move depends on these.
part of evening

// The favors that have come up and are unspent, including any that are still secret.
pub fn Evening.open_favors(self) -> List<Favor> { Favor.all.filter(favor => @fate(favor) == :open) }

// A circle is listed even if there's still a secret in it.
pub fn Evening.circles(self) -> List<List<Favor>> { circles.find(@open_favors()) }

// The people in these favors who are away, in the order that they'd sit.
pub fn Evening.missing_from(self, favors: [Favor]) -> List<Friend> {
  others.filter(friend => not @is_present(friend) and favors.any(favor => favor.involves(friend)))
}
