import ./sketch { sketched }

fn fates_of(manifest: Str, found: Str) -> List<Fate> { decide(sketched(manifest), sketched(found)) }

test "a missing bag takes its contents with it, at any depth" {
  expect fates_of("A1 B1( B2( A2 ) )", "") == [:missing(0), :missing(1), :missing(1), :missing(1)]
}

test "an unopened bag's contents are neither seen nor missing, at any depth" {
  expect fates_of("B1( A1 B2( A2 ) )", "B1#") == [:seen, :unchecked, :unchecked, :unchecked]
}

test "an opened bag's contents are missing if it's empty" {
  expect fates_of("B1( A1 A2 )", "B1( )") == [:seen, :missing(1), :missing(2)]
}

test "what turns up outside a missing or unopened bag doesn't share its fate" {
  expect fates_of("B1( B2( A1 ) )", "B2( )") == [:missing(0), :seen, :missing(2)]
  expect fates_of("B1( B2( A1 ) )", "B2#") == [:missing(0), :seen, :unchecked]
  expect fates_of("B1( B2( A1 ) A2 )", "B1# B2( )") == [:seen, :seen, :missing(2), :unchecked]
}
