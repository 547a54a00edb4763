// Mail that has turned up, and has to go back to the office that missed it.
import ./item { Item }
import ./report { Heading }
import ./sighting { Sighting }

// A line of a shortage. The heading is that of the record that missed the item.
pub data Loss { item: Item, shortage_id: Text, heading: Heading }

pub type ReturnStatus = home | held

pub data Return { loss: Loss, turned_up_at: Moment, last_seen: Sighting, status: ReturnStatus }

// What's kept of a return, so that it can be found. The rest is worked out when it's read.
pub data FiledReturn { loss: Loss, turned_up_at: Moment }

pub fn Return.filed(self) -> FiledReturn {
  FiledReturn { loss: @loss, turned_up_at: @turned_up_at }
}
