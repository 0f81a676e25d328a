import ./fixtures { sample_files }

fn found(account: Str, typed: Str) -> List<Text> {
  matching_series(sample_files().parse(), account, typed)
    .map(series => series.name().replace(" 2030-01-18", ""))
}

test "with nothing typed, every series is listed in order" {
  expect found("A100", " ")
    == ["ACME 150.00 call", "ACME 150.00 put", "ACME 155.00 call", "BOLT 42.50 put"]
}

test "part of a strike or an underlying finds the series" {
  expect found("A100", "155") == ["ACME 155.00 call"]
  expect found("A100", "42") == ["BOLT 42.50 put"]
  expect found("A100", "blt") == ["BOLT 42.50 put"]
  expect found("A100", "PUT Acme") == ["ACME 150.00 put"]
}

test "the closest match comes first" {
  expect found("A100", "150 c") == ["ACME 150.00 call", "ACME 155.00 call", "ACME 150.00 put"]
}

test "the expiry may be typed, but its digits don't match a strike" {
  expect found("A100", "acme 2030-01 155") == ["ACME 155.00 call"]
  expect found("A100", "18").is_empty()
  expect found("A100", "acme 2030-02-15").is_empty()
}

test "only the account's own long positions are found" {
  expect found("B200", "bolt") == ["BOLT 42.00 call"]
  expect found("Z9", "").is_empty()
}
