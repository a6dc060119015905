// Inputs that the tests of several modules share.
import ./digests { Run }

// Reads a digest file that has these lines, after its time.
pub fn run_of(listing: Str, at: Str = "2027-01-07T02:00:00Z") -> Run {
  digests.parse("# time: {at}\n{listing}")
}
