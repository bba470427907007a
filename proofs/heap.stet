part of heap

spec fn is_marked(objects: [Object], word: Word) -> Bool {
  if word is :text(id) | :list(id) | :record(id) | :object(id) {
    id < objects.size and objects[id].is_marked
  } else {
    true
  }
}

spec fn adds_only_marks(objects: [Object], earlier: [Object]) -> Bool {
  objects.size == earlier.size and every id, object in objects {
    identical(object, earlier[id]) or identical(object, Object { ..earlier[id], is_marked: true })
  }
}

// Whether only marks were added, and each newly marked object is waiting to be scanned.
spec fn queues_new_marks(
  objects: [Object],
  queue: [u32],
  earlier: [Object],
  earlier_queue: [u32],
) -> Bool {
  adds_only_marks(objects, earlier) and every id: u32 {
    if earlier_queue.has(id)
        or (id < objects.size and objects[id].is_marked and not earlier[id].is_marked) {
      queue.has(id)
    }
  }
}

// Whether all that a marked object refers to is marked, unless the object is waiting to be scanned.
spec fn are_scanned_except(objects: [Object], queue: [u32]) -> Bool {
  every id: u32 {
    if id < objects.size and objects[id].is_marked and not queue.has(id) {
      every word in objects[id].words { is_marked(objects, word) }
    }
  }
}

// Whether, from `first` on, just the unmarked objects are vacant, and the others are as they were.
spec fn is_swept_from(first: Int, objects: [Object], vacant: [u32], earlier: [Object]) -> Bool {
  objects.size == earlier.size
    and (every id in vacant { first <= id < objects.size and not earlier[id].is_marked })
    and (every i in 0..vacant.size {
      every j in 0..i { vacant[j] > vacant[i] }
    })
    and every id, object in objects {
      if id < first {
        identical(object, earlier[id])
      } else if earlier[id].is_marked {
        identical(object, Object { ..earlier[id], is_marked: false })
      } else {
        not object.is_marked and any each in vacant { each == id }
      }
    }
}
