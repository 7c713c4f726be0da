// Puts real people's names in place of the invented ones.
import unicode
import ./people { Bearer, Names, bearers }

// Whoever's invented name has been given to someone else gets another.
pub fn settle(invented: Names, given: Names) -> Names {
  claim every bearer, _ in invented { result.has(bearer) }

  // A given name is never replaced, even if another is the same.
  claim every bearer, name in given { result.get(bearer) == name }

  var names = copy invented
  for bearer, name in given { names[bearer] = name }
  for bearer in bearers {
    if not given.has(bearer) and is_taken(invented[bearer], given) {
      names[bearer] = first_free(bearer, names)
    }
  }

  names
}

fn first_free(bearer: Bearer, names: Names) -> Text {
  choices = "{bearer.usual_names()}|{bearer.spares()}"
  free = choices.split('|').first_where(name => not is_taken(name, names))
  free else panic("there are more choices than other names")
}

fn is_taken(name: Str, names: Names) -> Bool {
  key = unicode.name_key(name)
  names.any((_, other) => unicode.name_key(other) == key)
}
