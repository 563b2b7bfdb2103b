// Keeps what was begun on one farm, such as half-typed text, from reaching another.
//
// The page has turned to another farm if it has gone to another address, or if the farm at its own
// address has been replaced, as "Save it as mine" does from another tab.
import router
import ../choices { Choices }
import ./saves

// This goes up whenever the page turns to another farm, so that a control can drop what it holds.
pub var switch_count = 0

task count_switches {
  loop {
    (address, shown) = (copy router.url, copy saves.choices)
    await until router.url != address or saves.choices != shown

    // Only a change to a linked farm replaces the address.
    has_moved = router.url != address and router.arrival != :replaced
    if has_moved or not saves.choices.is_same_farm(shown) { @switch_count += 1 }
  }
}

// This is `saves.change`, but it does nothing to a replacement that this tab hasn't yet heard of.
// A change to a field has no need of it, since that's refused if the field's id is gone.
pub fn change(make_change: pure fn(edit Choices)) {
  shown = copy saves.choices
  saves.change(it => if it.is_same_farm(shown) { make_change(edit it) })
}

// Ids are random, so that a new field never gets that of one which another tab still shows.
pub fn new_field_id() -> Int { Random.below(1_000_000_000_000_000) }

// A farm has to go through this before it's saved over another. Every copied link numbers its
// fields from 0, so without new ids `is_same_farm` would take the one for the other.
pub fn as_replacement(choices: Choices) -> Choices { choices.with_ids_from(new_field_id()) }
