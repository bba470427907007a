// The host's objects. Each has an empty place in the heap, where it's marked as any other value is.
// What it stands for is kept here, so that texts, lists and records are no larger for it.

// A class is a position in the host's list of them.
internal data Identity { class: u32, id: u64 }

// A revoked object has no id, so there's none to read or to report.
internal data Entry { class: u32, id: u64? }

internal type Registry {
  entries: Map<u32, Entry> = Map(),

  // The objects that haven't been revoked.
  places: Map<Identity, u32> = Map(),

  // Those that were freed without being revoked, until the host is told.
  dropped: Set<Identity> = Set(),
}

internal fn Registry.new() -> Registry { Registry {} }

internal fn Registry.get(self, place: u32) -> Entry? { @entries.get(place) }

internal fn Registry.place_of(self, identity: Identity) -> u32? { @places.get(identity) }

internal fn Registry.fits(self, place: u32, class: u32) -> Bool {
  @entries.get(place) is some(entry) and entry.class == class and entry.id is not none
}

internal fn Registry.all_places(self) -> List<u32> { @entries.keys() }

internal fn Registry.add(edit self, place: u32, identity: Identity) {
  @entries[place] = Entry { class: identity.class, id: identity.id }
  @places[identity] = place
  @dropped.swap_remove(identity)
}

internal fn Registry.revoke(edit self, identity: Identity) {
  if @places.swap_remove(identity) is some(place) { @entries[place].id = none }
  @dropped.swap_remove(identity)
}

internal fn Registry.free(edit self, place: u32) {
  entry = @entries.swap_remove(place) else return
  id = entry.id else return
  identity = Identity { class: entry.class, id }
  @places.swap_remove(identity)
  @dropped.add(identity)
}

internal fn Registry.take_dropped(edit self) -> Identity? {
  if @dropped.is_empty() { return none }
  last = @dropped.key_at(@dropped.size - 1)
  @dropped.swap_remove(last)
  last
}
