expect stuff("WCB2") == concat(["WCB", [0], "2"])
expect stuff("WWCBWCB") == concat(["WWCB", [0], "WCB", [0]])
expect stuff("WCT1 WC CB") == "WCT1 WC CB".bytes

test "stuffed bytes have no signature, and come back" (choices: List<u8>) {
  parts = ["W", "C", "B", "2", "\0", "WC", "WCB", "WCB2"]
  bytes = choices.flat_map(choice => copy parts[choice % 8].bytes)
  expect not stuff(bytes).contains("WCB2")
  expect unstuff(stuff(bytes)) == bytes
}
