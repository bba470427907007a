part of heap

spec fn is_marked(objects: [Object], word: Word) -> Bool {
  if word is :text(id) | :list(id) | :record(id) | :object(id) {
    id < objects.size and objects[id].is_marked
  } else {
    true
  }
}

spec fn adds_only_marks(objects: [Object], earlier: [Object]) -> Bool {
  objects.size == earlier.size and every id, object in objects {
    identical(object, earlier[id]) or identical(object, Object { ..earlier[id], is_marked: true })
  }
}

// Whether only marks were added, and each newly marked object is waiting to be scanned.
spec fn queues_new_marks(
  objects: [Object],
  queue: [u32],
  earlier: [Object],
  earlier_queue: [u32],
) -> Bool {
  adds_only_marks(objects, earlier) and every id: u32 {
    if earlier_queue.has(id)
        or (id < objects.size and objects[id].is_marked and not earlier[id].is_marked) {
      queue.has(id)
    }
  }
}

// Whether all that a marked object refers to is marked, unless the object is waiting to be scanned.
spec fn are_scanned_except(objects: [Object], queue: [u32]) -> Bool {
  every id: u32 {
    if id < objects.size and objects[id].is_marked and not queue.has(id) {
      every word in objects[id].words { is_marked(objects, word) }
    }
  }
}

// Whether each marked object is in use, unless it's waiting to be scanned.
spec fn are_in_use_except(objects: [Object], in_use: Places, queue: [u32]) -> Bool {
  in_use.size() == objects.size and every id: u32 {
    if id < objects.size and objects[id].is_marked { in_use.has(id) or queue.has(id) }
  }
}

// Whether the objects of lower rank than `first` are as they were. Of the rest, just those that
// were marked are in use, and have lost only the mark.
spec fn is_swept_from(first: Int, objects: [Object], in_use: Places, earlier: [Object]) -> Bool {
  objects.size == earlier.size
    and in_use.size() == objects.size
    and first <= in_use.count
    and every id: u32 {
      if id < objects.size {
        if in_use.rank_of(id) < first {
          identical(objects[id], earlier[id])
        } else if earlier[id].is_marked {
          in_use.has(id) and identical(objects[id], Object { ..earlier[id], is_marked: false })
        } else {
          not in_use.has(id) and not objects[id].is_marked
        }
      }
    }
}

// Whether each object in use, from a rank on, has had its prefix marked.
spec fn marks_prefixes_from(
  first: Int,
  objects: [Object],
  in_use: Places,
  buffers: Buffers,
) -> Bool {
  every id: u32 {
    if id < objects.size and first <= in_use.rank_of(id) < in_use.count {
      if objects[id].text is :shared(prefix) { buffers.is_marked(prefix) }
    }
  }
}
