import ./findings { compare }
import ./sighting { sightings_in }
import ./sketch { sketched }
import ./stored_records { heading_of, hour }

// The status of a record's first shortage, once another office has found `extras`.
fn status_after(manifest: Str, found: Str, extras: Str) -> ShortageStatus {
  missing = compare(sketched(manifest), sketched(found)).missing[0]
  sightings =
    sightings_in("r2", heading_of("1", "sonpur", hour(2)), sketched(""), sketched(extras), [])
  shortage = Shortage.new("r1", heading_of("1", "rampur", hour(1)), missing)
  shortage.matched_with(_ => sightings).status()
}

test "a bag with nothing missing inside it has to be seen itself" {
  (manifest, found) = each(("BB( )", ""), ("BB#", ""), ("BB( A11 )", "A11"), ("CC( BB# )", "CC( )"))
  expect status_after(manifest, found, "A11 CC#") is :open
  expect status_after(manifest, found, "BB#") is :closed
}

test "an empty inner bag keeps a shortage open after its articles are seen" {
  expect status_after("BB( CC( ) DD( A11 ) )", "", "BB# DD# A11") is :open
  expect status_after("BB( CC( ) DD( A11 ) )", "", "CC# A11") is :closed
}

test "an article isn't mistaken for a bag that has its number" {
  expect status_after("BB( X1 X1( A11 ) )", "", "X1( A11 )") is :open
}
