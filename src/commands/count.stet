// `count` prints how many arrangements are reachable.
import ../certificate { Certified }
import ../printing { print_bytes }

pub fn print_count(certified: Certified) { print_bytes("{certified.count}\n") }
