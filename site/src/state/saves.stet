// Where the farm is kept: the family's own in the browser, and a linked one in the address.
import json
import router
import storage
import ../choices { Choices }

const saved_key = "choices"

live saved = storage.slot(saved_key, Choices())

// A farm from someone's link is kept in the address, along with any changes to it. So it never
// overwrites the family's own, and it outlasts a reload.
live visited = linked_choices()

pub live is_visiting = @visited is not none
pub live is_link_broken = router.query("farm") is not none and @visited is none
pub live is_saved_unreadable = @saved.is_unreadable

pub live choices = @visited else @saved.value

fn linked_choices() -> Choices? { json.try_decode<Choices>(try router.query("farm")) }

pub fn link_to(choices: Choices) -> Href { "/?farm={json.encode(choices)}" }

// The browser's Back button returns to the linked farm.
pub fn go_home() { router.step("/") }

// This changes the newest saved choices, or else the linked ones.
pub fn change<R: Owned, E>(make_change: pure fn(edit Choices) -> R fails E) -> R fails E {
  var theirs = copy @visited else return @saved.change(make_change)
  answer = make_change(edit theirs)
  router.replace(link_to(theirs))
  answer
}

// Takes in what another tab has saved, even if this one hasn't yet heard of it.
pub fn catch_up() { @saved.read_again() }

// The saved choices that keeping the linked farm would replace, if they're readable and differ.
pub fn choices_at_stake() -> Choices? {
  // The slot may hold what it failed to save, or not have heard of another tab's save.
  own = try json.try_decode<Choices>(try Storage.get(:local, saved_key))
  if own.looks_like(@choices) { none } else { own }
}

pub fn own_choices() -> Choices { @saved.value }

// Returns false if the browser wouldn't save it.
pub fn replace_own(kept: Choices) -> Bool {
  own = own_choices()
  @saved.set(kept)
  if @saved.has_failed {
    // A slot holds on to what it failed to save, which would hide the family's own farm.
    @saved.set(own)
    return false
  }

  // A slot leaves unreadable text in place if it's given the value that it already shows.
  not @saved.is_unreadable or Storage.set(:local, saved_key, json.encode(kept))
}
