// The six zones by name, for other tests.

pub const high_left = Zone { side: :left, height: :high }
pub const low_left = Zone { side: :left, height: :low }
pub const high_middle = Zone { side: :middle, height: :high }
pub const low_middle = Zone { side: :middle, height: :low }
pub const high_right = Zone { side: :right, height: :high }
pub const low_right = Zone { side: :right, height: :low }
