import json { Json }

// A move by whole pixels, to the right and down.
pub data Shift { x: Int = 0, y: Int = 0 }
pub Shift is Json

pub fn Shift.new(x: Int, y: Int) -> Shift { Shift { x, y } }

pub fn Shift.plus(self, other: Shift) -> Shift { Shift(@x + other.x, @y + other.y) }
pub fn Shift.minus(self, other: Shift) -> Shift { Shift(@x - other.x, @y - other.y) }
pub fn Shift.is_zero(self) -> Bool { @x == 0 and @y == 0 }
