// Reading which animals the veterinarian has chosen for one treatment.
import calls
import ../share/tags
import ../share/tags { Tag }
import ./days { Day }
import ./herd
import ./state { State }
import ./treatment { Group, Target, Treated }

// Animals that were ticked, or that a correction keeps, go by their ids, since their tags may have
// changed by the time that this arrives. `treated` is only needed for two or more.
pub data NewGroup { animal_ids: List<Text> = [], tags: List<Tag> = [], treated: Treated? = none }

// A group of one is just that animal.
pub fn find(db: State, group: NewGroup, day: Day) -> Target {
  claim succeeds == is_valid(db, group, day)
  claim if succeeds { is_as_chosen(db, group, result) }

  unknown = group.tags.filter(tag => herd.wearer(db, tag) is none)
  if not unknown.is_empty() {
    fail calls.invalid(
      "Not on record: {tags.summary(unknown.map(tag => Text(tag)))}. Nothing was saved.",
      field: "tags",
    )
  }

  ids = group.animal_ids + group.tags.filter_map(tag => herd.wearer(db, tag))
  if Set.of(ids).size < ids.size { fail repetition(db, ids) }
  for (_, animal) in herd.find_all(db, ids) { herd.check_had_not_left(animal, day) }
  if ids is [only] { return :animal(only) }
  treated = group.treated
    else fail calls.invalid("Say whether all were treated, or one of them.", field: "treated")
  :group(Group { animal_ids: Frozen.of(Set.of(ids)), treated })
}

fn repetition(db: State, ids: [Text]) -> calls.CallError {
  var seen = Set<Text>(), repeated = Set<Text>()
  for (id, animal) in db.animals.get_all(ids) {
    if seen.has(id) { repeated.add(animal.tag) }
    seen.add(id)
  }

  calls.invalid("In the list twice: {tags.summary(repeated.keys())}.", field: "tags")
}

spec fn chosen_ids(db: State, group: NewGroup) -> [Text] {
  group.animal_ids + group.tags.filter_map(tag => herd.wearer(db, tag))
}

// One to 1,000 different animals that are on record, none of which left before this day.
pub spec fn is_valid(db: State, group: NewGroup, day: Int) -> Bool {
  ids = chosen_ids(db, group)
  group.tags.all(tag => herd.wearer(db, tag) is not none)
    and herd.is_valid_choice(db, ids)
    and (ids.size == 1 or group.treated is not none)
    and every id in ids { day <= (db.animals.row(id)?.departure?.day else day) }
}

// Whether this names every animal that was ticked or typed, and no other.
pub spec fn is_as_chosen(db: State, group: NewGroup, target: Target) -> Bool {
  (target is :animal(_) or (target is :group(saved) and group.treated == saved.treated))
    and every id: Text {
      target.names(id)
        == (group.animal_ids.has(id) or any tag in group.tags { herd.wearer(db, tag) == id })
    }
}
