// Leads the technician through the splices, one at a time.
import ../job
import ./splice_card { SpliceCard }

pub view SpliceScreen() {
  if job.current is some(slot) { <SpliceCard slot={slot} key={slot}/> }
}
