// Where things are on the table, in a picture that's 1,000 units square.
import ../rules/favors { Favor }
import ../rules/friends { Friend, friend_count }

pub data Point { x: F64, y: F64 }

pub const center = Point { x: 500.0, y: 495.0 }

// The player sits at the bottom, and the others follow clockwise.
fn around(friend: Friend, radius: F64) -> Point {
  angle = 6.283185307179586 * F64(Int(friend)) / F64(friend_count)
  Point { x: center.x - radius * angle.sin(), y: center.y + radius * angle.cos() }
}

pub fn chair(friend: Friend) -> Point { around(friend, 408.0) }

pub fn plate(friend: Friend) -> Point { around(friend, 272.0) }

// How far each thread bows to one side, and how far along it its token sits. These keep every token
// clear of the other threads when all twenty are out.
table course(favor: Favor) -> (F64, F64) {
  :van       => (20.0, 0.5)
  :couch     => (-10.0, 0.5)
  :bail      => (-40.0, 0.4)
  :coat      => (70.0, 0.6)
  :thesis    => (-20.0, 0.5)
  :cat       => (-100.0, 0.5)
  :piano     => (-50.0, 0.5)
  :guitar    => (180.0, 0.7)
  :haircut   => (10.0, 0.6)
  :hospital  => (-10.0, 0.5)
  :rent      => (40.0, 0.6)
  :cake      => (10.0, 0.75)
  :calculus  => (-20.0, 0.65)
  :airport   => (0.0, 0.5)
  :ticket    => (-50.0, 0.4)
  :goldfish  => (20.0, 0.5)
  :tuxedo    => (-70.0, 0.8)
  :amplifier => (-100.0, 0.5)
  :toast     => (0.0, 0.7)
  :lessons   => (-200.0, 0.55)
}

// A curve from the plate of someone who owes to the plate of the person that they owe.
pub data Curve { start: Point, bend: Point, end: Point }

fn curve(taker: Friend, giver: Friend, bow: F64) -> Curve {
  (start, end) = (plate(taker), plate(giver))
  sideways = bow / start.distance_to(end)
  bend = Point {
    x: (start.x + end.x) / 2.0 - (end.y - start.y) * sideways,
    y: (start.y + end.y) / 2.0 + (end.x - start.x) * sideways,
  }

  Curve { start, bend, end }
}

pub fn favor_curve(favor: Favor) -> Curve { curve(favor.taker, favor.giver, course(favor).0) }

pub fn treat_curve(friend: Friend) -> Curve {
  curve(friend, :you, if Int(friend) < 5 { -70.0 } else { 70.0 })
}

pub fn token(favor: Favor) -> Point { favor_curve(favor).at(course(favor).1) }

fn Curve.at(self, along: F64) -> Point {
  @start.toward(@bend, along).toward(@bend.toward(@end, along), along)
}

// The path stops short of both plates, which leaves room for an arrowhead.
pub fn Curve.path(self) -> Text {
  from = @start.toward(@bend, 32.0 / @start.distance_to(@bend))
  "M{from.text()} Q{@bend.text()} {@short_of_end(50.0).text()}"
}

pub fn Curve.arrowhead(self) -> Text {
  (tip, base) = (@short_of_end(33.0), @short_of_end(55.0))
  (across_x, across_y) = ((tip.y - base.y) / 2.0, (base.x - tip.x) / 2.0)
  left = Point { x: base.x + across_x, y: base.y + across_y }
  right = Point { x: base.x - across_x, y: base.y - across_y }
  "M{tip.text()} L{left.text()} L{right.text()}z"
}

fn Curve.short_of_end(self, gap: F64) -> Point { @end.toward(@bend, gap / @end.distance_to(@bend)) }

pub fn Point.distance_to(self, other: Point) -> F64 { (other.x - @x).hypot(other.y - @y) }

fn Point.toward(self, other: Point, part: F64) -> Point {
  Point { x: @x + (other.x - @x) * part, y: @y + (other.y - @y) * part }
}

fn Point.text(self) -> Text { "{@x.to_fixed(0)},{@y.to_fixed(0)}" }

test "no token covers another, or a plate" {
  for favor in Favor.all {
    expect Favor.all.all(other => other == favor or token(favor).distance_to(token(other)) > 60.0)
    expect Friend.all.all(friend => token(favor).distance_to(plate(friend)) > 62.0)
  }
}
