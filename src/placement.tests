fn between(earliest: Int, latest: Int) -> Window { Window { earliest, latest } }

const about_100 = Length { shortest: 99, longest: 101 }
const power_cut = Length { shortest: 5, longest: none }

test "a reading places what came before it and what came after" {
  expect place([Window {}, between(1000, 1010), Window {}], [about_100, about_100])
    == [between(899, 911), between(1000, 1010), between(1099, 1111)]
}

test "a better reading narrows an earlier one" {
  expect place([between(0, 5000), between(1000, 1000)], [about_100])
    == [between(899, 901), between(1000, 1000)]
}

test "a boot with no reading lies somewhere between its neighbors" {
  known = [between(1000, 1000), Window {}, Window {}, between(2000, 2000)]
  expect place(known, [power_cut, about_100, power_cut])[1..3]
    == [between(1005, 1896), between(1104, 1995)]
}

test "a moment beyond a power cut is only bounded on one side" {
  expect place([Window {}, between(1000, 1000), Window {}], [power_cut, power_cut])
    == [Window { latest: 995 }, between(1000, 1000), Window { earliest: 1005 }]
}

test "with no reading, nothing is placed" {
  expect place([Window {}, Window {}], [about_100]) == [Window {}, Window {}]
}

test "readings that run backward leave empty windows" {
  expect place([between(2000, 2000), between(1000, 1000)], [power_cut]).all(w => w.is_empty())
}
