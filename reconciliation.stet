// Accounts for every sheet on the manifest.

must not panic

import ./manifest { Entry }

pub type BatchState = not_fed | open | held | released

// An entry, and what has become of its batch.
pub data Standing { entry: Entry, state: BatchState }

// Numbers of sheets. Those that are outstanding are expected, but not released.
pub data Totals { listed: u64 = 0, released: u64 = 0, set_aside: u64 = 0, outstanding: u64 = 0 }

// `unlisted` names the batches that were counted but have no entry, and are in no total. Both lists
// are in order of name.
pub data Reconciliation { batches: List<Standing>, unlisted: List<Text>, totals: Totals }

// Whether each total adds up just the sheets of its kind.
pub spec fn are_totals_of(totals: Totals, batches: [Standing]) -> Bool {
  totals.listed == batches.sum(batch => batch.entry.sheets)
    and totals.set_aside == batches.sum(batch => batch.entry.set_aside)
    and totals.released == batches.sum(batch => expected_if(batch, batch.state is :released))
    and totals.outstanding == batches.sum(batch => expected_if(batch, batch.state is not :released))
}

spec fn expected_if(batch: Standing, is_wanted: Bool) -> Int {
  if is_wanted { batch.entry.sheets - batch.entry.set_aside } else { 0 }
}

pub fn add_up(batches: [Standing]) -> Totals {
  // No Map has more entries than this, and so no total can overflow.
  proved require batches.size <= 1 << 32
  proved require every batch in batches { batch.entry.set_aside < batch.entry.sheets }

  claim are_totals_of(result, batches)
  claim result.listed == result.released + result.set_aside + result.outstanding

  var totals = Totals {}
  for batch in batches {
    totals.listed += batch.entry.sheets
    totals.set_aside += batch.entry.set_aside
    expected = u64(batch.entry.expected())
    if batch.state is :released {
      totals.released += expected
    } else {
      totals.outstanding += expected
    }
  }

  totals
}
