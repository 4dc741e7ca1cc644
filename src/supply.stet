// Boxes that are on order.
import json { Json }
import ./fields { Day }

pub type OrderSize = Int where 1 <= it <= 1_000_000_000_000

// Printed boxes that are in hand from the start of `arrives_on`.
pub data Order is Json { boxes: OrderSize, arrives_on: Day }
