import server/scenarios { run_command }
import ../scenes { printed, run_on, with_tool }

test "count prints an exact integer" with scenarios {
  with_tool(() => {
    expect run_command("count square") == printed("8\n")
    expect run_on("count", "points 1") == printed("1\n")
    rest = "3 4 5 6 7 8 9 10 11 12 13 14 15 16"
    expect run_on("count", "points 16\n2 1 {rest}\n2 {rest} 1\n") == printed("20922789888000\n")
    expect run_on("count", "points 16\n(1,2)\n(1,2,3,4,5,6,7,8,9,10,11,12,13,14,15,16)\n")
      == printed("20922789888000\n")
  })
}
