// Calls the vendor's old function, in legacy/subtotals.py. legacy.py answers the port.
import glue
import ./books { Entry, Money }

pub port Legacy {
  subtotals(chart: [Text], entries: [Entry]) readonly -> Map<Text, Money> fails glue.LibraryError
}
