import ./full_csv

const station_names: List<Text> = ["A1", "A10", "old mill", "a1", "Höhe"]

fn five_stations() -> Survey {
  places = station_names.map(name => "{name},0,0,0\n").join("")
  values = station_names.map(name => "{name},0\n").join("")
  full_csv.parse_readings(
    "station,gravity\n{values}",
    full_csv.parse_stations("station,easting,northing,height\n{places}"),
  )
}

fn members(list: Str) -> List<Int> {
  found = find(names_in(list), five_stations())
  [0, 1, 2, 3, 4].filter(number => found.has(number))
}

test "names are compared exactly, apart from spaces around them" {
  expect members("A1") == [0]
  expect members(" Höhe,\told mill , a1") == [2, 3, 4]

  name = each("A", "A100", "Old mill", "old  mill", "oldmill", "\"A1\"")
  expect members("A1,{name}") fails UnknownStation { .. }
}

test "the first unknown name is the one that's reported" {
  expect members("A1, Z9 ,B2,A10") fails UnknownStation { name: "Z9" }
}

type Number = Int where 0 <= it < 5

test "a profile has just the listed stations, in any order and however often" (
  first: Number,
  others: List<Number>,
) {
  listed = others + [first]
  expect members(listed.map(number => station_names[number]).join(","))
    == [0, 1, 2, 3, 4].filter(number => listed.has(number))
}

test "a list can't have an empty name" {
  expect NameList.of(each("", " ", ",", "A1,", ",A1", "A1,,A10", "A1, \t,A10")) is none
  expect NameList.of(each("A1", " A1 , old mill")) is not none
}
