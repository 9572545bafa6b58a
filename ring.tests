type Step = push(u8) | extend(List<u8>) | discard(u8)

test "a ring agrees with a plain list" (steps: List<Step>) {
  var ring = Ring<u8, 3>.new(0), model = List<u8>()
  for step in steps {
    match step {
      :push(item) => if model.size < 3 {
        ring.push(item)
        model.push(item)
      }
      :extend(items) => {
        fitting = items.first_items(3 - model.size)
        ring.extend(fitting)
        model.extend(fitting)
      }
      :discard(wanted) => {
        count = wanted % (model.size + 1)
        ring.discard(count)
        model.remove_range(0, count)
      }
    }

    expect List.filled_by(ring.size, at => ring.item(at)) == model
    expect ring.room() == 3 - model.size
  }
}
