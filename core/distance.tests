test "each model measures as it's described" {
  expect Distance.plain(2).between([1.0, 1.0], [4.0, 5.0]) == 5.0
  expect Distance.weighted([3.0, 0.5, 0.0]).between([1.0, 0.0, 9.0], [0.0, 8.0, -9.0]) == 5.0
  projection = Distance.projected(3, [[1.0, -1.0, 0.0], [0.0, 0.0, 2.0]])
  expect projection.between([10.0, 7.0, 2.0], [0.0, 0.0, 0.0]) == 5.0
  expect projection.transform([10.0, 7.0, 2.0]) == [3.0, 4.0]
}

test "huge and tiny distances aren't lost by squaring" {
  unit = F64(1).ldexp(each(-1070, -600, -470, 470, 600, 1020))
  expect Distance.plain(2).between([3.0 * unit, 0.0], [0.0, 4.0 * unit]) == 5.0 * unit
}

test "a large offset costs no precision" {
  expect Distance.projected(1, [[0.1]]).between([1e15], [1e15 + 1.0]) == 0.1
}

test "bad records and coefficients are refused" {
  plain = Distance.plain(2)
  bad = each(F64.nan(), F64.infinity())
  expect plain.between([1.0], [1.0, 2.0]) fails :wrong_size(2, 1)
  expect plain.between([1.0, 2.0], [1.0, bad]) fails :not_finite(1)
  expect plain.transform([bad, 1.0]) fails :not_finite(0)
  expect Distance.weighted([bad]) fails :not_finite(0)
  expect Distance.projected(2, [[1.0, 2.0], [1.0]]) fails :wrong_size(2, 1)
}

test "an overflow is a failure" {
  expect Distance.plain(1).between([1e308], [-1e308]) fails :out_of_range
  expect Distance.weighted([1e308]).transform([10.0]) fails :out_of_range
}

test "a saved distance reads back the same" (distance: Distance) {
  expect json.decode<Distance>(json.encode(distance)) == distance
}

test "a distance that was saved earlier loads, measures and is saved again as it was" {
  saved = `{"feature_count":2,"model":{"projection":[[1,-1],[0,2]]}}`
  loaded = json.decode<Distance>(saved)
  expect json.encode(loaded) == saved
  expect loaded.between([7.0, 3.0], [2.0, 1.0]) == 5.0
    and loaded.transform([7.0, 3.0]) == [4.0, 6.0]
  expect json.encode(Distance.plain(2)) == `{"feature_count":2,"model":"plain"}`
}

test "a damaged distance doesn't load" {
  saved = `{"feature_count":2,"model":{"weights":[1,0.5]}}`
  expect json.decode<Distance>(saved) == Distance.weighted([1.0, 0.5])
  expect json.decode<Distance>(saved.replace(",0.5", each("", ",1e999"))) fails json.Error { .. }
}
