// What a spool's files hold, once they have been read.
import ./manifests { Extent }
import ./readings { Reading }

pub data Segment { extent: Extent, readings: List<Reading> }

pub data Backlog { segments: List<Segment> }

// The readings that are still in the spool, oldest first.
pub fn Backlog.held(self) -> List<Reading> {
  var held = @segments.flat_map(segment => segment.readings)
  held.sort_by_int(reading => reading.id)
  held
}
