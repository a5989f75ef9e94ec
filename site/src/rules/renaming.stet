// Following a person from one version of the table to the next.

// If this is the only name that has changed, returns what it changed to. Looking at the lists, and
// not at the edit, also covers Undo and another tab's changes.
pub fn name_after(name: Str, before: [Text], after: [Text]) -> Text {
  place = before.find_where(other => other == name) else return name
  if after.size == before.size
      and after[..place] == before[..place]
      and after[place + 1..] == before[place + 1..] {
    after[place]
  } else {
    name
  }
}

expect name_after("Jon", ["Ida", "Jon"], ["Ida", "John"]) == "John"

expect name_after("Jon", ["Ida", "Jon"], each(["Ada", "Jon"], ["Kit", "Lou"], ["Jon", "Ida"]))
  == "Jon"

expect name_after("Ida", ["Ida", "Jon"], ["Jon"]) == "Ida"
