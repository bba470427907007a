part of heap

spec fn is_marked(objects: [Object], word: Word) -> Bool {
  if word is :text(id) | :list(id) | :record(id) | :object(id) {
    id < objects.size and objects[id].is_marked
  } else {
    true
  }
}

spec fn adds_only_marks(objects: [Object], earlier: [Object]) -> Bool {
  objects.size == earlier.size and every id, object in objects {
    identical(object, earlier[id]) or identical(object, Object { ..earlier[id], is_marked: true })
  }
}

// Whether only marks were added, and each newly marked object is waiting to be scanned.
spec fn queues_new_marks(
  objects: [Object],
  queue: [u32],
  earlier: [Object],
  earlier_queue: [u32],
) -> Bool {
  adds_only_marks(objects, earlier) and every id: u32 {
    if earlier_queue.has(id)
        or (id < objects.size and objects[id].is_marked and not earlier[id].is_marked) {
      queue.has(id)
    }
  }
}

// Whether all that a marked object refers to is marked, unless the object is waiting to be scanned.
spec fn are_scanned_except(objects: [Object], queue: [u32]) -> Bool {
  every id: u32 {
    if id < objects.size and objects[id].is_marked and not queue.has(id) {
      every word in objects[id].words { is_marked(objects, word) }
    }
  }
}

// Whether each marked object is in use, unless it's waiting to be scanned.
spec fn are_in_use_except(objects: [Object], in_use: Places, queue: [u32]) -> Bool {
  in_use.size() == objects.size and every id: u32 {
    if id < objects.size and objects[id].is_marked { in_use.has(id) or queue.has(id) }
  }
}

// Whether the objects whose ranks are below `kept` have lost only their marks, the others below
// `done` had none, and the rest are as they were.
spec fn is_swept(
  objects: [Object],
  in_use: Places,
  earlier: [Object],
  kept: Int,
  done: Int,
) -> Bool {
  objects.size == earlier.size and in_use.size() == objects.size and every id: u32 {
    if id < objects.size {
      if in_use.rank_of(id) < kept {
        earlier[id].is_marked and identical(objects[id], Object { ..earlier[id], is_marked: false })
      } else if in_use.rank_of(id) < done {
        not earlier[id].is_marked and not objects[id].is_marked
      } else {
        identical(objects[id], earlier[id])
      }
    }
  }
}

// Whether each object whose rank is below `kept` has had its prefix marked.
spec fn marks_prefixes(objects: [Object], in_use: Places, buffers: Buffers, kept: Int) -> Bool {
  every id: u32 {
    if id < objects.size and in_use.rank_of(id) < kept and objects[id].text is :shared(prefix) {
      buffers.is_marked(prefix)
    }
  }
}
