// Listing an account's series.
import server/scenarios
import ../main { with_desk }
import ./talking { answers }

test "show says which of an account's series are in the money" with scenarios {
  with_desk(() => {
    expect answers("show b200\nshow z9\nshow z9 \u{1b}x") == """
      Series                       Long   Close  Intrinsic  Status            Instruction
      ACME 2030-01-18 150.00 call     2  150.01       0.01  in the money      -
      BOLT 2030-01-18 42.00 call      8   42.00       0.00  not in the money  -
      COIL 2030-01-18 10.00 put       1       -          -  no price          -
      Z9 holds nothing long that expires on 2030-01-18.
      Z9 holds nothing long that expires on 2030-01-18 and matches "\u{fffd}x".
      """
  })
}

test "show can search the account's series" with scenarios {
  with_desk(() => {
    expect answers("show b200 42\nshow b200 zz") == """
      Series                      Long  Close  Intrinsic  Status            Instruction
      BOLT 2030-01-18 42.00 call     8  42.00       0.00  not in the money  -
      B200 holds nothing long that expires on 2030-01-18 and matches "zz".
      """
  })
}

test "show lists no strike that only has the same digits" with scenarios {
  with_desk(() => {
    expect answers("show A100 150\nshow A100 45") == """
      Series                       Long   Close  Intrinsic  Status            Instruction
      ACME 2030-01-18 150.00 put      5  150.01       0.00  not in the money  -
      ACME 2030-01-18 150.00 call    10  150.01       0.01  in the money      -
      A100 holds nothing long that expires on 2030-01-18 and matches "45".
      """
  })
}
