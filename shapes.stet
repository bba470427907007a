// The sets of field names that records have. Records with the same names have the same shape,
// whatever order they were written in, so one comparison tells whether a record has a layout's
// fields.

internal type FieldName = distinct u32
internal type Shape = distinct u32

// Where each field of a list of names is stored in a record.
internal data Placement { shape: Shape, positions: List<u32> }

internal type Shapes {
  names: List<Text> = [],
  name_numbers: Map<Text, FieldName> = Map(),
  fields: List<List<FieldName>> = [],
  shape_numbers: Map<List<FieldName>, Shape> = Map(),
}

internal fn Shapes.new() -> Shapes { Shapes {} }

internal fn Shapes.add_name(edit self, name: Str) -> FieldName {
  if @name_numbers.get(name) is some(known) { return known }
  added = FieldName(u32(@names.size))
  @name_numbers[name] = added
  @names.push(name)
  added
}

// Adds the shape that has these names, if it's new, and returns where each is stored. The names
// have to be different.
internal fn Shapes.add_shape(edit self, names: [Text]) -> Placement {
  written = names.map(name => @add_name(name))
  sorted = written.sorted()
  shape = @shape_numbers.get_or_insert(sorted, Shape(u32(@fields.size)))
  if Int(shape) == @fields.size { @fields.push(sorted) }
  Placement {
    shape,
    positions: written.map(name => u32(sorted.partition_point(each => each < name))),
  }
}

internal inline fn Shapes.position(self, shape: Shape, name: FieldName) -> Int? {
  fields = @fields[Int(shape)]
  at = fields.partition_point(each => each < name)
  if fields.get(at) == name { at } else { none }
}

internal fn Shapes.position_of_text(self, shape: Shape, name: Str) -> Int? {
  @position(shape, try @name_numbers.get(name))
}

internal fn Shapes.fields_of(self, shape: Shape) -> [FieldName] { @fields[Int(shape)] }

internal fn Shapes.name(self, name: FieldName) -> Str { @names[Int(name)] }

internal fn first_repeat(names: [Text]) -> Text? {
  var seen = Set<Text>()
  for name in names {
    if seen.has(name) { return name }
    seen.add(name)
  }

  none
}

// Whether no two fields are stored at one position.
internal spec fn Placement.is_distinct(self) -> Bool {
  every i in 0..@positions.size {
    every j in 0..i { @positions[i] != @positions[j] }
  }
}
