import ./drawn_mail { DrawnMail }
import ./sketch { sketched }

fn in_full(manifest: Str, written: Str, not_found: Str = "") -> Listing {
  write_out(sketched(manifest), sketched(written), sketched(not_found).items())
}

test "with nothing written, what was found is a copy of the manifest" {
  manifest = each("", "A1 B1( B2( A2 ) B3# B4( ) A3 ) A4")
  expect in_full(manifest, "") == sketched(manifest)
}

test "the rest comes after her own entries, in each bag and among the loose items" {
  expect in_full("A1 B1( A2 A3 A4 ) A5", "B1( A9 A4 ) A8") == sketched("B1( A9 A4 A2 A3 ) A8 A1 A5")
}

test "a bag's contents go with it, even if it has changed places with its own bag" {
  expect in_full("B1( A1 B2( A2 ) )", "B2( )") == sketched("B2( A2 ) B1( A1 )")
  expect in_full("B1( A1 B2( A2 ) )", "B2( B1( ) )") == sketched("B2( B1( A1 ) A2 )")
}

test "nothing is found in an unopened bag, at any depth" {
  expect in_full("B1( A1 B2( A2 ) )", "B1#") == sketched("B1#")
  expect in_full("B1( A1 B2( A2 ) )", "B1# B2( )") == sketched("B1# B2( A2 )")
}

test "what's in a bag that wasn't found wasn't found either, unless she wrote it down" {
  expect in_full("B1( A1 B2( A2 ) ) A3", "", "B1#") == sketched("A3")
  expect in_full("B1( A1 B2( A2 A3 ) )", "B2( )", "B1# A2") == sketched("B2( A3 )")
}

test "an article isn't taken for a bag with the same number" {
  expect in_full("N1( A1 )", "N1") == sketched("N1 N1( A1 )")
  expect in_full("N1 N1( A1 )", "", "N1") == sketched("N1( A1 )")
  expect in_full("N1( A1 )", "", "N1") fails NotFoundError.unlisted("N1")
}

test "the limit on nesting counts the rest too" {
  around = List.filled_by(15, i => "C{i}( ").join("")
  expect in_full("B1( A1 )", "{around} B1( )") == sketched("{around} B1( A1 )")
  expect in_full("B1( B2( A1 ) )", "{around} B1( )") fails :too_deep
}

// This starts from what really arrived, so it doesn't rely on the model's way of writing it out.
test "leaving out what was as listed loses nothing" (drawn: DrawnMail) {
  full = DrawnMail { ..drawn, is_short: false }.mail()
  short = DrawnMail { ..drawn, is_short: true }.mail()
  manifest = sketched(short.manifest)
  not_found = manifest.items().filter(item => short.not_found?.has(item.number) == true)
  found = write_out(manifest, sketched(short.found), not_found)
  expect Set.of(found.spots()) == Set.of(sketched(full.found).spots())
}
