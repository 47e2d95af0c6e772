// Shows that a name in a rule's token fits itself, stars and all.
import /src/meaning { name_fits }

pub proof fn a_name_fits_itself(name: [u8]) {
  claim name_fits(name, name)

  start = if name.first() == '*' { 1 } else { 0 }
  end = if name.size > start and name.last() == '*' { name.size - 1 } else { name.size }
  prove appears_at(name, name[start..end], start)
}
