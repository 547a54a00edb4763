// Mail that has turned up, and has to go back to the office that missed it.
import json { Json }
import ./item { Item }
import ./office { Office }
import ./report { Heading, Signature }
import ./sighting { Sighting }

// A line of a shortage. The heading is that of the record that missed the item.
pub data Loss {
  item: Item,
  shortage_id: Text,
  heading: Heading,
  is_own_find: Bool = false,  // It turned up at the office that missed it.
}

// An item goes back to the office that missed it last, but one that found it itself comes after all
// the others.
pub fn Loss.outranks(self, other: Loss) -> Bool {
  if @is_own_find != other.is_own_find { return other.is_own_find }
  @heading.rank() > other.heading.rank()
}

// A loss that competes for its item's return. If it wins and isn't due back, the item has none.
pub data Candidate {
  loss: Loss,
  due_since: Moment?,  // It's when the item turned up, or none if it isn't due back.
}

// An office's word that it sent an item on.
pub data Note is Json { sent_at: Moment, by: Text }

pub type Reason = Text where 1 <= it.size <= 1_000

// A supervisor's word that an item needn't go back, from where it was last seen at the time.
pub data Waiver { item: Item, reason: Reason, signature: Signature, last_seen: Sighting }

pub type Progress = home | waived(Waiver) | sent(Note) | held
pub type ReturnStatus = home | waived | sent | held

pub data Return { loss: Loss, turned_up_at: Moment, last_seen: Sighting, progress: Progress }

pub fn Return.status(self) -> ReturnStatus {
  match @progress {
    :home => :home
    :waived(_) => :waived
    :sent(_) => :sent
    :held => :held
  }
}

// Whether the office may note that it has sent the item on.
pub fn Return.is_held_at(self, office: Office) -> Bool {
  @last_seen.heading.office == office and @progress is :held | :sent(_)
}

// What's kept of a return, so that it can be listed. What's shown is worked out when it's read.
pub data FiledReturn { loss: Loss, turned_up_at: Moment, last_office: Office, status: ReturnStatus }

pub fn Return.filed(self) -> FiledReturn {
  FiledReturn {
    loss: @loss,
    turned_up_at: @turned_up_at,
    last_office: @last_seen.heading.office,
    status: @status(),
  }
}

// Whether the office is waiting for the item, or has it and may have to send it on.
pub fn Return.concerns(self, office: Office) -> Bool {
  @loss.heading.office == office or (@last_seen.heading.office == office and @progress is not :home)
}
