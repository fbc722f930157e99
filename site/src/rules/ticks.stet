// Which holes are ticked. Only the unticked are kept, so that a new hole starts ticked.
import json { Json }
import ./names

pub data Ticks { unticked: Set<Text> = Set() }  // By a hole's key.
pub Ticks is Json

pub fn Ticks.has(self, name: Str) -> Bool { not @unticked.has(names.key(name)) }

// A hole that isn't among these keeps its tick, even if it's no longer in the tables.
pub fn Ticks.set(edit self, holes: [Text], is_ticked: Bool) {
  claim every name in holes { @has(name) == is_ticked }
  claim every other: Text {
    if holes.all(name => names.key(name) != names.key(other)) {
      @has(other) == (old self).has(other)
    }
  }

  for name in holes {
    if is_ticked { @unticked.swap_remove(names.key(name)) } else { @unticked.add(names.key(name)) }
  }
}

test "a hole starts ticked, and its tick goes by its name in any case" {
  var ticks = Ticks {}
  ticks.set(["Kd1", "Kd2"], false)
  ticks.set(["KD2"], true)

  expect ["kd1", "kd2", "kd3"].map(name => ticks.has(name)) == [false, true, true]
}
