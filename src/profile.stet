// Finds the stations that the density is to be chosen from.
import ./survey { Survey }

// Stations' names, separated by commas.
pub type NameList = Text where not names_in(it).has(""), "has an empty name"

// `only` has the numbers of its stations, which are their places in the survey.
pub type Profile = whole_survey | only(Set<Size>)

pub data UnknownStation { name: Text }

pub fn Profile.has(self, number: Size) -> Bool {
  match self {
    :whole_survey => true
    :only(numbers) => numbers.has(number)
  }
}

pub fn names_in(list: Str) -> List<Text> { list.split(',').map(name => name.trim()) }

// Fails with the first name that isn't in the survey.
pub fn find(listed: [Text], whole: Survey) -> Profile {
  // The profile has just the stations that are listed.
  claim if succeeds {
    every number in 0..whole.stations.size {
      result.has(number) == listed.has(whole.names.at(number))
    }
  }

  // It's refused just when a name is no station's.
  claim succeeds == every name in listed {
    any number in 0..whole.stations.size { whole.names.at(number) == name }
  }

  wanted = Set.of(listed)
  var numbers = Set<Size>(), found = Set<Text>()
  for number in 0..whole.stations.size {
    invariant every earlier in 0..number {
      if wanted.has(whole.names.at(earlier)) { found.has(whole.names.at(earlier)) }
    }

    name = whole.names.at(number)
    if wanted.has(name) {
      numbers.add(number)
      found.add(name)
    }
  }

  if listed.first_where(name => not found.has(name)) is some(name) { fail UnknownStation { name } }
  :only(numbers)
}
