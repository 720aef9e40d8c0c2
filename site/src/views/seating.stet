// Where things are on the table, in a picture that's 1,000 units square.
import ../rules/friends { Friend, friend_count }

pub data Point { x: F64, y: F64 }

pub const center = Point { x: 500.0, y: 495.0 }

// The player sits at the bottom, and the others follow clockwise.
fn toward(friend: Friend, radius: F64) -> Point {
  angle = 6.283185307179586 * F64(Int(friend)) / F64(friend_count)
  Point { x: center.x - radius * angle.sin(), y: center.y + radius * angle.cos() }
}

pub fn chair(friend: Friend) -> Point { toward(friend, 408.0) }

pub fn plate(friend: Friend) -> Point { toward(friend, 272.0) }
