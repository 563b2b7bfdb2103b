// Whether the page still shows the same farm.
import router
import ./saves

// This goes up whenever the page turns to another farm, so that a control can drop what it holds.
pub var switch_count = 0

task count_moves {
  restart on router.url

  // Only a change to a linked farm replaces the address.
  if router.arrival != :replaced { @switch_count += 1 }
}

// "Save it as mine" in another tab leaves none of the fields that were here.
task count_replacements {
  loop {
    shown = copy saves.choices
    await until saves.choices != shown
    if not saves.choices.shares_a_field(shown) { @switch_count += 1 }
  }
}
