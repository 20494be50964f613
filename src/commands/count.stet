// `count` prints how many arrangements are reachable.
import ../certificate { Certified }
import ../printing { print_bytes }

pub fn print_count(group: Certified) { print_bytes("{group.count}\n") }
