// Calls the vendor's old function, in legacy/subtotals.py. legacy.py answers the port.
import glue
import tasks
import ./books { Entry, Listing, Money, max_volume }

pub port Legacy {
  subtotals(chart: [Text], entries: [Entry]) readonly -> Map<Text, Money> fails glue.LibraryError
}

pub data LegacyFailed { reason: Text }

// Returns the old report's amount for each of the chart's rows.
pub fn amounts(chart: [Listing], entries: [Entry]) -> List<Money> {
  claim if succeeds { result.size == chart.size }

  // Only an ordinary exception makes the call fail. Any other end of the Python makes it panic.
  numbers = chart.map(listing => Text(listing.number))
  by_number = tasks.isolated(() => Legacy.subtotals(numbers, entries)) catch e {
    reason: Text = match e {
      glue.LibraryError(exception) => exception.message
      tasks.StopReport(_) => "it stopped with no usable answer, perhaps for lack of memory"
    }

    fail LegacyFailed { reason }
  }

  var found = List<Money>()
  for listing in chart {
    amount = by_number.get(listing.number)
      else fail LegacyFailed { reason: "it gave no amount for {listing.number}" }
    if not -max_volume <= amount <= max_volume {
      fail LegacyFailed { reason: "its amount for {listing.number} is more than was entered" }
    }

    found.push(amount)
  }

  found
}
