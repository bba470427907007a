// The host's objects. Each has an empty node in the heap, which is marked as any other is.
// What it stands for is kept here, so that texts, lists and records are no larger for it.
import ./handles { Handle, Handles }

// A class is a position in the host's list of them.
internal data Identity { class: u32, id: u64 }

// A revoked object has no id, so there's none to read or to report.
internal data Entry { class: u32, id: u64? }

internal type Registry {
  entries: Map<u32, Entry> = Map(),

  // The objects that haven't been revoked.
  places: Map<Identity, u32> = Map(),

  // Those that were freed without being revoked, until the host is told.
  dropped: Set<Identity> = Set(),
}
  claim every identity: Identity, place: u32 {
    (@places.get(identity) == place) == @stands_for(place, identity)
  }

  claim every identity in @dropped { not @places.has(identity) }

internal fn Registry.new() -> Registry { Registry {} }

internal fn Registry.get(self, place: u32) -> Entry? { @entries.get(place) }

internal fn Registry.place_of(self, identity: Identity) -> u32? { @places.get(identity) }

internal fn Registry.fits(self, place: u32, class: u32) -> Bool {
  @entries.get(place) is some(entry) and entry.class == class and entry.id is not none
}

internal fn Registry.all_places(self) -> List<u32> { @entries.keys() }

internal fn Registry.add(edit self, place: u32, identity: Identity) {
  proved require @get(place) is none and @place_of(identity) is none

  @entries[place] = Entry { class: identity.class, id: identity.id }
  @places[identity] = place
  @dropped.swap_remove(identity)
}

internal fn Registry.revoke(edit self, identity: Identity) {
  if @places.swap_remove(identity) is some(place) { @entries[place].id = none }
  @dropped.swap_remove(identity)
}

internal fn Registry.free(edit self, place: u32) {
  entry = @entries.swap_remove(place) else return
  id = entry.id else return
  identity = Identity { class: entry.class, id }
  @places.swap_remove(identity)
  @dropped.add(identity)
}

internal fn Registry.take_dropped(edit self) -> Identity? {
  if @dropped.is_empty() { return none }
  last = @dropped.key_at(@dropped.size - 1)
  @dropped.swap_remove(last)
  last
}

// Whether a place has an unrevoked object of that class and id.
internal spec fn Registry.stands_for(self, place: u32, identity: Identity) -> Bool {
  @entries.get(place) is some(entry) and entry.class == identity.class and entry.id == identity.id
}

// Whether a report is waiting, or will be once an object is freed.
internal spec fn Registry.owes_report(self, identity: Identity) -> Bool {
  @places.has(identity) or @dropped.has(identity)
}

internal spec fn Registry.owes_same(self, earlier: Registry, except: Identity?) -> Bool {
  every identity: Identity {
    except == identity or @owes_report(identity) == earlier.owes_report(identity)
  }
}

// Whether the same reports are owed, and each object that has a handle is as it was.
internal spec fn Registry.preserves_reports_and_held_objects(
  self,
  earlier: Registry,
  handles: Handles,
) -> Bool {
  @owes_same(earlier, except: none) and every handle: Handle {
    if handles.get(handle) is some(:object(place)) { @get(place) == earlier.get(place) }
  }
}
