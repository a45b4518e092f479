// What the mutations of topics and of groups share. Each is a *subject*, with a name and a minimum.
import calls
import unicode
import ../share/direction { isolated }
import ../share/plan { Plan, Target }

// `id` is the topic or the group that would have the name.
pub fn check_name_is_free(current: Plan, id: Str, name: Str) {
  (subjects, key) = (current.subjects(), key_of(name))

  // It may keep the name that it has, even if an earlier release gave another one just like it.
  if subjects.any(it => it.id == id and it.target.name == name) { return }
  for other in subjects {
    if other.id != id and key_of(other.target.name) == key {
      kind = if other.is_group { "group" } else { "topic" }
      fail calls.invalid("There's already a {kind} with that name.", field: "name")
    }
  }
}

// A browser draws any run of white space as one space, or much like one.
fn key_of(name: Str) -> Text { unicode.words(unicode.name_key(name)).join(" ") }

pub fn describe_change(was: Target, now: Target) -> Text {
  var changes = List<Text>()
  if was.name != now.name {
    changes.push("renamed {isolated(was.name)} to {isolated(now.name)}")
  }

  if was.minimum != now.minimum {
    changes.push("changed the minimum for {isolated(now.name)} from {was.minimum} to {now.minimum}")
  }

  changes.join(" and ")
}
