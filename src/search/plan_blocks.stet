// What the two searches of `plan` have in common.
import ../layouts { Period, Turn }
import ../readings { Interval }

// The bits of one reading, or of a whole group side by side.
pub data Block { width: Size, interval: Interval }

// Where a block goes. The offset counts from the end of the frame's counter.
pub data Place { offset: Size, period: Period, phase: Turn }

// :tight fills one frame before it starts the next, which keeps room for wide, slow blocks. :level
// fills them evenly, so that periods such as 2, 3 and 5 can lie in bands with little waste between.
pub type Style = tight | level
