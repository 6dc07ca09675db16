// All that the logs say, arranged by address.
import ./crawl_log { Row }
import ./timeline { Spell }

// A position in Archive.resources.
pub type Id = Size

pub data Resource {
  address: Text,
  spells: List<Spell>,
  last_status: Int?,  // This explains why there are no spells. It's none if it was never fetched.
}

// The resources are in order of their addresses.
pub data Archive { resources: List<Resource> }

pub fn Archive.of(take rows: List<Row>) -> Archive {
  // The status settles ties, so that the order of the log makes no difference.
  rows.sort_by(row => (row.address[..], row.at, row.status else 0))
  resources = rows.chunks_by(row => row.address[..]).map(history => Resource {
    address: history[0].address,
    spells: timeline.spells(history),
    last_status: history.last_where(row => row.status is not none)?.status,
  })

  Archive { resources }
}

pub fn Archive.find(self, address: Str) -> Id? {
  id = @resources.partition_point(resource => resource.address < address)
  if (try @resources.get(id)).address == address { id } else { none }
}
